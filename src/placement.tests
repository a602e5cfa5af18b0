import ./fixtures { heard, numbered, woods }

test "a refrain's copies are taken in order" {
  expect heard("/\nAnd miles to go\nx\nAnd miles to go") == "..... /... x..."
  expect heard("And miles to go\nx\nAnd miles to go") == "..... .... x..."
  expect heard("And miles to go\nx\nAnd miles to go\n/\nAnd miles to go") == "..... x... /..."
}

const villanelle = "Do not go\nOld age\nDo not go\nThough wise men\nDo not go"

test "a title that's also the refrain doesn't move the refrain's marks" {
  marked = "/\nDo not go\nx\nOld age\n   /\nDo not go\nx\nThough wise men\n       /\nDo not go"
  expect heard("Do Not Go\n\n{marked}", villanelle) == "/.. x. ./. x.. ../"
}

test "a misspelled copy of a line doesn't get the marks of the next copy" {
  expect heard("x\nThe woods are lovely\nx\nAnd mils to go\n/\nAnd miles to go")
    == "x.... .... /..."
}

test "an unmarked row holds a line's place if two of its letters are wrong, but not three" {
  marked = "/\nAnd miles to go"
  expect heard("{each("And mils to g", "' And mils to go")}\n{marked}") == "..... .... /..."
  expect heard("And mils t g\n{marked}") == "..... /... ...."
}

test "a misspelled line that I didn't mark shows which stanza I went back to" {
  expect heard("x\nThough wise men\nOld ages\n/\nDo not go", villanelle) == "... .. /.. x.. ..."
}

test "a student who starts at a later stanza has marked that stanza's refrain" {
  expect heard("/\nDo not go\nx\nThough wise men", villanelle) == "... .. /.. x.. ..."
}

test "stanzas that are out of order keep their own refrains" {
  later = "x\nThough wise men\n       /\nDo not go"
  expect heard("{later}\n/\nDo not go\nx\nOld age", villanelle) == "/.. x. ... x.. ../"
}

test "a second try at a stanza isn't taken for a later refrain" {
  stanza = "Do not go\nx\nOld age"
  expect heard("/\n{stanza}\nx\n{stanza}", villanelle) == "/.. x. ... ... ..."
}

test "a refrain that I hand in alone is the copy that was set" {
  text = each("", "Do Not Go\n\n") + "/\nDo not go"
  expect heard(text, villanelle, numbered(3, 3)) == "... .. /.. ... ..."
  expect heard(text, villanelle, numbered(5, 5)) == "... .. ... ... /.."
}

test "my other lines still show that a refrain is a copy that wasn't set" {
  text =
    each("/\nDo not go\nx\nOld age", "x\nOld age\n/\nDo not go", "Do not go\nOld age\n/\nDo not go")
  expect heard(text, villanelle, numbered(5, 5)) == "... .. ... ... ..."
}

test "one unmarked line before the set lines is a title, even if it's misspelled" {
  text = "{each("Old age", "Old ages")}\n/\nDo not go"
  expect heard(text, villanelle, numbered(5, 5)) == "... .. ... ... /.."
}

const song = "Blow high\nBlow low\nWe sail\nAt dawn\nBlow high\nBlow low"

test "if I mark all of a chorus, it's the copy that has the set line" {
  expect heard("x\nBlow high\n/\nBlow low", song, numbered(6, 6)) == ".. .. .. .. .. /."
}

test "a misspelled line may open the set lines" {
  text = each("", "Blow High\n\n") + "x\nBlow hi\n/\nBlow low"
  expect heard(text, song, numbered(5, 6)) == ".. .. .. .. .. /."
}

const triolet = "Come back\nMy dear\nThe night\nCome back\nThe light\nMy dear"

test "a title doesn't draw the set line back to the start of the poem" {
  expect heard("Come Back\n\n/\nMy dear", triolet, numbered(6, 6)) == ".. .. .. .. .. /."
}

test "if I skip a set line, the others aren't taken for copies that have no gap" {
  expect heard("x\nCome back\n/\nMy dear", triolet, numbered(4, 6)) == ".. .. .. x. .. /."
}

test "a line that I mistype and then type again doesn't move my marks in a whole poem" {
  text = "The woods are lovely\nAnd mils to go\n/\nAnd miles to go\nx\nAnd miles to go"
  expect heard(text, woods, numbered(3, 3)) == "..... .... x..."
}

test "a number that's near a line doesn't take the places of the lines that I mistyped" {
  text = "Oh\nWe sails\n/\nWe sail\nWe sails\n5\nx\nWe sail"
  expect heard("We sal\n{text}", "We sail\nOh" + "\nWe sail".repeat(4), numbered(1, 6))
    == ".. . .. /. .. x."
}

// Lists every way to choose, with the earlier lines first.
fn all_ways(typed: [Choices]) -> List<List<Size>> {
  var ways: List<List<Size>> = [[]]
  for choices in typed {
    ways = ways.flat_map(way => choices.map(line => way + [line]))
  }

  ways
}

fn returns_and_skips(way: [Size], may_have_title: Bool) -> (Int, Int) {
  var returns = 0, skips = 0
  for at in 1..way.size {
    if way[at] <= way[at - 1] and not (may_have_title and at == 1) {
      returns += 1
    } else if way[at] != way[at - 1] + 1 {
      skips += 1
    }
  }

  (returns, skips)
}

type LineIndex = Int where 0 <= it <= 7
type FewLines = List<LineIndex> where 1 <= it.size <= 3
type ShortFile = List<FewLines> where it.size <= 6

fn choices_in(file: ShortFile) -> List<Choices> {
  file.map(lines => Choices(Set.of(lines).map(line => Size(line)).sorted()))
}

fn smoothest_of(typed: [Choices], may_have_title: Bool, set_lines: LineRange) -> List<Size> {
  slots = List.filled_by(typed.size, at => {
    role: Role = if at == 0 and may_have_title { :line_or_title } else { :line }
    Slot { index: at, choices: typed[at], role }
  })

  smoothest_lines(slots, set_lines)
}

test "the lines go back least, then skip least, and then come earliest" (
  file: ShortFile,
  may_have_title: Bool,
) {
  typed = choices_in(file)
  expect all_ways(typed).min_by(way => returns_and_skips(way, may_have_title))
    == smoothest_of(typed, may_have_title, LineRange { first: 0, last: 7 })
}

test "of the ways that go back and skip least, the earliest with the most set lines is chosen" (
  file: ShortFile,
  may_have_title: Bool,
  ends: (LineIndex, LineIndex),
) {
  typed = choices_in(file)
  (first, last) = (min(ends.0, ends.1), max(ends.0, ends.1))
  best = all_ways(typed).min_by(way => {
    (returns, skips) = returns_and_skips(way, may_have_title)
    (returns, skips, -way.count(line => first <= line <= last))
  })

  expect best == smoothest_of(typed, may_have_title, LineRange { first, last })
}
