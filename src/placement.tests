// Lists every way to choose, with the earlier lines first.
fn all_ways(typed: [Choices]) -> List<List<Size>> {
  var ways: List<List<Size>> = [[]]
  for choices in typed {
    ways = ways.flat_map(way => choices.map(line => way + [line]))
  }

  ways
}

fn returns_and_skips(way: [Size], may_have_title: Bool) -> (Int, Int) {
  var returns = 0, skips = 0
  for at in 1..way.size {
    if way[at] <= way[at - 1] and not (may_have_title and at == 1) {
      returns += 1
    } else if way[at] != way[at - 1] + 1 {
      skips += 1
    }
  }

  (returns, skips)
}

type LineIndex = Int where 0 <= it <= 7
type FewLines = List<LineIndex> where 1 <= it.size <= 3
type ShortFile = List<FewLines> where it.size <= 6

fn choices_in(file: ShortFile) -> List<Choices> {
  file.map(lines => Choices(Set.of(lines).map(line => Size(line)).sorted()))
}

fn smoothest_of(typed: [Choices], may_have_title: Bool, set_lines: LineRange) -> List<Size> {
  slots = List.filled_by(typed.size, at => {
    role: Role = if at == 0 and may_have_title { :line_or_title } else { :line }
    Slot { index: at, choices: typed[at], role }
  })

  smoothest_lines(slots, set_lines)
}

test "the lines go back least, then skip least, and then come earliest" (
  file: ShortFile,
  may_have_title: Bool,
) {
  typed = choices_in(file)
  expect all_ways(typed).min_by(way => returns_and_skips(way, may_have_title))
    == smoothest_of(typed, may_have_title, LineRange { first: 0, last: 7 })
}

test "of the ways that go back and skip least, the earliest with the most set lines is chosen" (
  file: ShortFile,
  may_have_title: Bool,
  ends: (LineIndex, LineIndex),
) {
  typed = choices_in(file)
  (first, last) = (min(ends.0, ends.1), max(ends.0, ends.1))
  best = all_ways(typed).min_by(way => {
    (returns, skips) = returns_and_skips(way, may_have_title)
    (returns, skips, -way.count(line => first <= line <= last))
  })

  expect best == smoothest_of(typed, may_have_title, LineRange { first, last })
}
