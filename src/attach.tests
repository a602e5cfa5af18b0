// Treats each * in `marks` as a mark, and each run of letters in `verse` as a syllable. Returns the
// index of each syllable's mark, or a dot.
fn attached(marks: Str, verse: Str, slip: Size = 2) -> Text {
  var columns = List<Size>(), spans = List<Span>()
  for column, byte in marks.bytes {
    if byte == '*' { columns.push(column) }
  }

  for column, byte in verse.bytes {
    if byte == ' ' { continue }
    if column == 0 or verse[column - 1] == ' ' { spans.push(Span { first: column, last: column }) }
    spans[spans.size - 1].last = column
  }

  attach(columns, spans, slip).map(found => found.map(mark => "{mark}") else ".").join("")
}

test "a mark over a syllable belongs to it" {
  expect attached("*          *", "the old gray mare") == "0.1."
  expect attached("", "the old") == ".."
}

test "a mark may miss by the slip, and no more" {
  expect attached("    *", "the") == "0"
  expect attached("     *", "the") == "."
  expect attached("*", "  the") == "0"
  expect attached("*", "   the") == "."
  expect attached("   *", "the", slip: 0) == "."
}

test "a whole row that has slid sideways still fits" {
  expect attached("  * *  * *", "I am a cat") == "0123"
}

test "a tie goes to the earlier syllable, and then to the earlier mark" {
  expect attached("   *", "the old") == "0."
  expect attached("* *", "strength") == "0"
}

// Tries every way to give the marks to syllables in order, and returns the best as
// (marks attached, minus the columns moved).
fn best_by_trying(columns: [Size], spans: [Span], slip: Int) -> (Int, Int) {
  column = columns.first() else return (0, 0)
  var best = best_by_trying(columns[1..], spans, slip)
  for at, span in spans {
    if gap(column, span) > slip { continue }
    (count, moved) = best_by_trying(columns[1..], spans[at + 1..], slip)
    if (count + 1, moved - gap(column, span)) > best {
      best = (count + 1, moved - gap(column, span))
    }
  }

  best
}

fn gap(column: Int, span: Span) -> Int { max(max(span.first - column, column - span.last), 0) }

type Few = Int where 0 <= it <= 3
type Steps = List<Few> where it.size <= 7
type Shapes = List<(Few, Few)> where it.size <= 7

test "no other way attaches more marks, or as many with less movement" (
  steps: Steps,
  shapes: Shapes,
  slip: Few,
) {
  var columns = List<Size>(), spans = List<Span>()
  for step in steps { columns.push((columns.last() else -1) + 1 + step) }
  for (space, extra_width) in shapes {
    first = (spans.last()?.last else -1) + 1 + space
    spans.push(Span { first, last: first + extra_width })
  }

  var count = 0, moved = 0
  for syllable, found in attach(columns, spans, slip) {
    mark = found else continue
    count += 1
    moved += gap(columns[mark], spans[syllable])
  }

  expect (count, -moved) == best_by_trying(columns, spans, slip)
}
