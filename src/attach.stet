// Decides which mark belongs to which syllable, from their columns alone.

// The columns of a syllable's first and last letters.
pub data Span { first: Size, last: Size } where first <= last

pub fn Span.distance_to(self, column: Size) -> Size {
  claim (result == 0) == (@first <= column <= @last)
  claim result == 0 or column == @first - result or column == @last + result

  if column < @first { @first - column } else { max(column - @last, 0) }
}

// Of two ways to attach some marks, the one that attaches more is better. If they attach as many,
// the one that moves them fewer columns is better.
data Merit { attached: Int = 0, moved: Int = 0 }

fn Merit.with_mark(self, distance: Size) -> Merit {
  Merit { attached: @attached + 1, moved: @moved + distance }
}

fn better(a: Merit, b: Merit) -> Merit {
  if (a.attached, -a.moved) >= (b.attached, -b.moved) { a } else { b }
}

// `result[syllable][mark]` is the best that can be done from that syllable and that mark onward.
fn best_merits(columns: [Size], spans: [Span], slip: Size) -> List<List<Merit>> {
  var best = List.filled(spans.size + 1, List.filled(columns.size + 1, Merit {}))
  for syllable, span in reverse spans {
    for mark, column in reverse columns {
      var merit = better(best[syllable + 1][mark], best[syllable][mark + 1])
      distance = span.distance_to(column)
      if distance <= slip {
        merit = better(merit, best[syllable + 1][mark + 1].with_mark(distance))
      }

      best[syllable][mark] = merit
    }
  }

  best
}

// A later syllable always has a later mark, so no mark is used twice and none changes places.
pub spec fn keeps_order(marks: [Size?]) -> Bool {
  every later in 0..marks.size {
    every earlier in 0..later {
      if marks[earlier] is some(a) and marks[later] is some(b) { a < b }
    }
  }
}

// Takes the column of each mark, and returns the index of each syllable's mark, if it has one.
// A tie goes to the earlier syllable, and then to the earlier mark.
pub fn attach(columns: [Size], spans: [Span], slip: Size) -> List<Size?> {
  claim result.size == spans.size
  claim keeps_order(result)
  claim every syllable, found in result {
    if found is some(mark) {
      mark < columns.size
        and spans[syllable].first - slip <= columns[mark] <= spans[syllable].last + slip
    }
  }

  best = best_merits(columns, spans, slip)
  var marks = List<Size?>(), next_mark: Size = 0
  for syllable, span in spans {
    var found: Size? = none
    for mark in next_mark..columns.size {
      distance = span.distance_to(columns[mark])
      if distance <= slip
          and best[syllable + 1][mark + 1].with_mark(distance) == best[syllable][next_mark] {
        found = mark
        break
      }
    }

    marks.push(found)
    if found is some(mark) { next_mark = mark + 1 }
  }

  marks
}
