// Decides which mark belongs to which syllable, from their columns alone.
part proofs/attach

// The columns of a syllable's first and last letters.
pub data Span { first: Size, last: Size } where first <= last

pub fn Span.distance_to(self, column: Size) -> Size {
  claim (result == 0) == (@first <= column <= @last)
  claim result == 0 or column == @first - result or column == @last + result

  if column < @first { @first - column } else { max(column - @last, 0) }
}

// Of two ways to attach some marks, the one that attaches more is better. If they attach as many,
// the one that moves them fewer columns is better.
data Merit { attached: Int = 0, moved: Int = 0 }

fn Merit.with_mark(self, distance: Size) -> Merit {
  Merit { attached: @attached + 1, moved: @moved + distance }
}

fn better(a: Merit, b: Merit) -> Merit {
  if (a.attached, -a.moved) >= (b.attached, -b.moved) { a } else { b }
}

// `result[syllable][mark]` is the best that can be done from that syllable and that mark onward.
fn best_merits(columns: [Size], spans: [Span], slip: Size) -> List<List<Merit>> {
  claim is_filled_from(result, columns, spans, slip, 0)

  var best = List.filled(spans.size + 1, List.filled(columns.size + 1, Merit {}))
  for syllable, span in reverse spans {
    invariant is_filled_from(best, columns, spans, slip, syllable)

    for mark, column in reverse columns {
      invariant is_filled_from(best, columns, spans, slip, syllable + 1)
      invariant every done in mark..=columns.size {
        best[syllable][done].worth() == best_from(columns, spans, slip, syllable, done)
      }

      var merit = better(best[syllable + 1][mark], best[syllable][mark + 1])
      distance = span.distance_to(column)
      if distance <= slip {
        merit = better(merit, best[syllable + 1][mark + 1].with_mark(distance))
      }

      best[syllable][mark] = merit
    }
  }

  best
}

// A later syllable always has a later mark, so no mark is used twice and none changes places.
pub spec fn keeps_order(marks: [Size?]) -> Bool {
  every later in 0..marks.size {
    every earlier in 0..later {
      if marks[earlier] is some(a) and marks[later] is some(b) { a < b }
    }
  }
}

// How many columns a mark misses a syllable by.
spec fn miss(column: Int, span: Span) -> Int {
  max(max(span.first - column, column - span.last), 0)
}

// Whether each syllable has a mark in reach or none, and the marks stay in order.
spec fn is_attachment(marks: [Size?], columns: [Size], spans: [Span], slip: Int) -> Bool {
  marks.size == spans.size and keeps_order(marks) and every syllable, found in marks {
    if found is some(mark) {
      mark < columns.size and miss(columns[mark], spans[syllable]) <= slip
    }
  }
}

// What a Merit ought to be. It has the same fields, but they're exact.
spec data Worth { attached: Int, moved: Int }

spec fn Worth.is_at_least(self, other: Worth) -> Bool {
  @attached > other.attached or @attached == other.attached and @moved <= other.moved
}

spec fn worth_of(marks: [Size?], columns: [Size], spans: [Span]) -> Worth {
  if marks.size == 0 or spans.size == 0 { return Worth { attached: 0, moved: 0 } }
  rest = worth_of(marks[1..], columns, spans[1..])
  if marks[0] is some(mark) and columns.get(mark) is some(column) {
    return Worth { attached: rest.attached + 1, moved: rest.moved + miss(column, spans[0]) }
  }

  rest
}

// Takes the column of each mark, and returns the index of each syllable's mark, if it has one.
// A tie goes to the earlier syllable, and then to the earlier mark.
pub fn attach(columns: [Size], spans: [Span], slip: Size) -> List<Size?> {
  claim result.size == spans.size
  claim keeps_order(result)
  claim every syllable, found in result {
    if found is some(mark) {
      mark < columns.size
        and spans[syllable].first - slip <= columns[mark] <= spans[syllable].last + slip
    }
  }

  // No other way attaches more marks, or as many with less movement.
  claim every other: List<Size?> {
    if is_attachment(other, columns, spans, slip) {
      worth_of(result, columns, spans).is_at_least(worth_of(other, columns, spans))
    }
  }

  prove every other: List<Size?> {
    if is_attachment(other, columns, spans, slip) {
      best_from(columns, spans, slip, 0, 0).is_at_least(worth_of(other, columns, spans))
    }
  } by {
    none_is_better(other, columns, spans, slip, 0, 0)
  }

  best = best_merits(columns, spans, slip)
  var marks = List<Size?>(), next_mark: Size = 0
  for syllable, span in spans {
    invariant best_from(columns, spans, slip, 0, 0)
      == worth_of(marks, columns, spans[..syllable])
        .plus(best_from(columns, spans, slip, syllable, next_mark))

    var found: Size? = none
    for mark in next_mark..columns.size {
      invariant every tried in next_mark..mark {
        taking(columns, spans, slip, syllable, tried)
          != best_from(columns, spans, slip, syllable, next_mark)
      }

      distance = span.distance_to(columns[mark])
      if distance <= slip
          and best[syllable + 1][mark + 1].with_mark(distance) == best[syllable][next_mark] {
        found = mark
        break
      }
    }

    proof takes_or_skips(columns, spans, slip, syllable, next_mark)
    proof worth_grows(marks, found, columns, spans[..syllable + 1])
    marks.push(found)
    if found is some(mark) { next_mark = mark + 1 }
  }

  marks
}
