import ./fixtures { heard, heard_lines, numbered, poem_of, reading_of, woods }
import ./line_range { LineRange }
import ./skipped_row { SkipReason }

test "lines that a student leaves out are unmarked" {
  expect heard("") == "..... .... ...."
  expect heard("x   /\r\nThe woods are lovely\r\n") == "x/... .... ...."
}

test "lines may come in any order" {
  expect heard("/\nAnd miles to go\nx\nThe woods are lovely") == "x.... /... ...."
}

test "a refrain's copies are taken in order" {
  expect heard("/\nAnd miles to go\nx\nAnd miles to go") == "..... /... x..."
  expect heard("And miles to go\nx\nAnd miles to go") == "..... .... x..."
  expect heard("And miles to go\nx\nAnd miles to go\n/\nAnd miles to go") == "..... x... /..."
}

const villanelle = "Do not go\nOld age\nDo not go\nThough wise men\nDo not go"

test "a title that's also the refrain doesn't move the refrain's marks" {
  marked = "/\nDo not go\nx\nOld age\n   /\nDo not go\nx\nThough wise men\n       /\nDo not go"
  expect heard("Do Not Go\n\n{marked}", villanelle) == "/.. x. ./. x.. ../"
}

test "a misspelled copy of a line doesn't get the marks of the next copy" {
  expect heard("x\nThe woods are lovely\nx\nAnd mils to go\n/\nAnd miles to go")
    == "x.... .... /..."
}

test "an unmarked row holds a line's place if two of its letters are wrong, but not three" {
  marked = "/\nAnd miles to go"
  expect heard("{each("And mils to g", "' And mils to go")}\n{marked}") == "..... .... /..."
  expect heard("And mils t g\n{marked}") == "..... /... ...."
}

test "a misspelled line that I didn't mark shows which stanza I went back to" {
  expect heard("x\nThough wise men\nOld ages\n/\nDo not go", villanelle) == "... .. /.. x.. ..."
}

test "a student who starts at a later stanza has marked that stanza's refrain" {
  expect heard("/\nDo not go\nx\nThough wise men", villanelle) == "... .. /.. x.. ..."
}

test "stanzas that are out of order keep their own refrains" {
  later = "x\nThough wise men\n       /\nDo not go"
  expect heard("{later}\n/\nDo not go\nx\nOld age", villanelle) == "/.. x. ... x.. ../"
}

test "a second try at a stanza isn't taken for a later refrain" {
  stanza = "Do not go\nx\nOld age"
  expect heard("/\n{stanza}\nx\n{stanza}", villanelle) == "/.. x. ... ... ..."
}

test "slashes are noted at the refrain's copy that has them, even if the marks are below" {
  text = "And miles to go\n{each("", "x /\n")}And miles / to go\n{each("", "x /\n")}"
  expect reading_of(text).lines.map(line => line.has_added_slashes) == [false, false, true]
}

test "a misspelled line's slashes aren't noted at a line of the poem" {
  expect not reading_of("x /\nThe wood / is lovely").lines.any(line => line.has_added_slashes)
}

test "a line that's marked twice keeps its first marks" {
  text = "/\nThe woods are lovely\nx\nThe woods are lovely"
  expect heard(text) == "/.... .... ...."
  expect reading_of(text).skipped == [SkippedRow { row_number: 3, reason: :already_marked }]
}

test "marks above a line that isn't in the poem are reported" {
  expect reading_of("x /\n The wood is lovely").skipped
    == [SkippedRow { row_number: 1, reason: :not_in_poem("The wood is lovely") }]
}

test "marks with no verse right below them are reported" {
  text = "/\n\nThe woods are lovely\n/\nx\nAnd miles to go\n/"
  expect heard(text) == "..... x... ...."
  expect reading_of(text).skipped
    == [1, 4, 7].map(row_number => SkippedRow { row_number, reason: :no_verse_below })
}

test "one row of marks below its line is reported as below it" {
  ending = each("", "\n", "\n\nAnd miles to go", "\n-----")
  reading = reading_of("Ann Xu\nThe woods are lovely\nx   /  maybe{ending}")
  expect reading.skipped == [SkippedRow { row_number: 3, reason: :below_line }]
}

test "a row in another notation keeps its own report when the marks are below" {
  expect reading_of("The woods are lovely\nw s w s\nAnd miles to go\nx /").skipped == [
    SkippedRow { row_number: 2, reason: :unreadable_marks },
    SkippedRow { row_number: 4, reason: :below_line },
  ]
}

test "a misspelled last line doesn't make my marks seem to be below" {
  last = each("And mils to go", "And mils / to go")
  expect heard("The woods are lovely\nx\nAnd miles to go\n/\n{last}") == "..... x... ...."
}

test "marks are only taken to be below if both the first and last rows follow a line" {
  expect heard("Ann Xu\nx\nThe woods are lovely\n/") == "x.... .... ...."
  expect heard("The woods are lovely\nx\nAnd miles to go\n\n/") == "..... x... ...."
}

test "the key's question marks go just where a student's weak marks would" (rows: List<TypedRow>) {
  // An x is also a letter, so the student types a weak mark that isn't.
  text = file_of(rows)
  student = reading_of(text.replace("x", "˘"))
  key = reading_of(text.replace("x", "?"), author: :teacher)
  expect key.skipped.map(row => row.row_number) == student.skipped.map(row => row.row_number)
  expect key.has_uncounted_marks() == student.has_uncounted_marks()
  expect heard_lines(key) == heard_lines(student).map(line => line.replace("x", "?"))
}

table Typed | text: Str {
  one_mark  | "/"
  blank     | ""
  woods     | "The woods are lovely"
  miles     | "And miles to go"
  title     | "Stopping by Woods"
}

test "every row of marks is either used once or reported" (rows: List<Typed>) {
  reading = reading_of(rows.map(row => row.text).join("\n"))
  expect reading.lines.count(line => line.has_stresses()) + reading.skipped.size
    == rows.count(row => row == :one_mark)
}

table Symbol | text: Str | is_mark: Bool {
  slash      | "/"       | true
  apostrophe | "'"       | true
  ex         | "x"       | true
  bar        | "|"       | false
  dash       | "-"       | false
  dot        | "."       | false
  oh         | "o"       | false
  space      | " "       | false
}

// The only letters here are x and o, so a word has an o, and one more or an apostrophe.
fn marks_before_any_word(symbols: [Symbol]) -> Int {
  var count = 0
  for piece in symbols.split_where(symbol => symbol == :space) {
    if piece.has(:oh) and piece.count(symbol => symbol is :oh | :ex | :apostrophe) >= 2 { break }
    count += piece.count(symbol => symbol.is_mark)
  }

  count
}

type TypedRow = symbols(List<Symbol>) | fixed(Typed)

fn TypedRow.mark_count(self) -> Int {
  match self {
    :symbols(symbols) => marks_before_any_word(symbols)
    :fixed(typed) => if typed == :one_mark { 1 } else { 0 }
  }
}

fn file_of(rows: [TypedRow]) -> Text {
  texts = rows.map(row => match row {
    :symbols(symbols) => symbols.map(symbol => symbol.text).join("")
    :fixed(typed) => Text(typed.text)
  })

  texts.join("\n")
}

test "whatever else is in its row, each mark is counted or reported, and only once" (
  rows: List<TypedRow>,
) {
  mark_counts = rows.map(row => row.mark_count())
  reading = reading_of(file_of(rows))
  counted = reading.lines.sum(line => line.heard.count(each => each.stress() is not none))
  reported = reading.lines.sum(line => line.strays.size)
    + reading.skipped.sum(row => mark_counts[row.row_number - 1])

  expect counted + reported == mark_counts.sum()
  expect reported == 0 or reading.has_uncounted_marks()
}

// With so few different lines, most drawn poems have refrains.
table Verse | text: Str {
  one       | "a a a a"
  two       | "b b b b"
  three     | "c c c c"
}

type Letter = a | b | c | x
type Typo = added(at: u8, Letter) | dropped(at: u8) | changed(at: u8, Letter)

// The letters of `verse` have spaces between them.
fn Typo.made_in(self, verse: Str) -> Text {
  var letters = verse.words().map(letter => Text(letter))
  count = letters.size
  match self {
    :added(at, letter) => letters.insert(Int(at) % (count + 1), letter.name)
    :dropped(at) => _ = letters.remove(Int(at) % count)
    :changed(at, letter) => letters[Int(at) % count] = letter.name
  }

  letters.join(" ")
}

// A `misspelled` line has marks above it, and a `mistyped` one has none.
type Treatment = marked | unmarked | misspelled | mistyped(Typo) | left_out
type Homework = List<(Verse, Treatment)> where 1 <= it.size <= 16

// Each line's marks spell its index in binary, so they show which line they were meant for.
fn marks_for(line: Int) -> List<Text> {
  [8, 4, 2, 1].map(bit => Text(if line / bit % 2 == 1 { "/" } else { "x" }))
}

fn typed_as(treatment: Treatment, verse: Verse, line: Int, are_marks_below: Bool = false) -> Text {
  marks = marks_for(line).join(" ") + "\n"
  (above, below) = if are_marks_below { ("", marks[..]) } else { (marks[..], "") }
  match treatment {
    :marked => "{above}{verse.text}\n{below}"
    :unmarked => "{verse.text}\n"
    :misspelled => "{above}{verse.text}h\n{below}"
    :mistyped(typo) => "{typo.made_in(verse.text)}\n"
    :left_out => ""
  }
}

fn verses_of(homework: Homework) -> Text { homework.map(((verse, _)) => verse.text).join("\n") }

// Returns what was heard in each line, for a student who goes through the poem in order.
fn hand_in(homework: Homework, title: Verse?, set_lines: LineRange? = none) -> List<Text> {
  var text = if title is some(verse) { "{verse.text}\n\n" } else { "" }
  for line, (verse, treatment) in homework { text.add(typed_as(treatment, verse, line)) }

  heard_lines(reading_of(text, verses_of(homework), set_lines))
}

test "if I copy the whole poem, each line has the marks that I typed above it" (
  drawn: Homework,
  title: Verse?,
) {
  homework = with_none_left_out(drawn)
  expect_own_marks(hand_in(homework, title), homework, numbered(1, homework.size))
}

test "whichever lines I leave out, my rows of marks are all used, in the order that I typed them" (
  homework: Homework,
  title: Verse?,
) {
  expect_marks_in_order(hand_in(homework, title), homework, numbered(1, homework.size))
}

// What may come between one line, with its marks, and the next.
table Between | text: Str {
  nothing     | ""
  blank       | "\n"
  divider     | "* * *\n"
  heading     | "\nPart two\n"
}

type SpacedHomework = List<(Verse, Treatment, Between)> where 1 <= it.size <= 16

// Also returns the numbers of the rows of marks.
fn hand_in_spaced(homework: SpacedHomework, are_marks_below: Bool) -> (Reading, List<Int>) {
  var text = "", row_numbers = List<Int>()
  for line, (verse, treatment, between) in homework {
    if treatment is :marked | :misspelled {
      row_numbers.push(text.count("\n") + if are_marks_below { 2 } else { 1 })
    }

    text.add(typed_as(treatment, verse, line, are_marks_below) + between.text)
  }

  (reading_of(text, verses_of(homework.map(((verse, how, _)) => (verse, how)))), row_numbers)
}

// Other rows may be reported too, since a line such as "a a a ah" looks like another notation.
fn reports_on(reading: Reading, row_numbers: [Int]) -> List<SkipReason> {
  reading.skipped.filter(row => row_numbers.has(row.row_number)).map(row => row.reason)
}

test "if I mark my first and last lines from below, no line gets a stress, and I'm told of each row" (
  drawn: SpacedHomework,
) {
  var homework = drawn
  homework[0].1 = :marked
  homework[drawn.size - 1].1 = :marked
  (reading, row_numbers) = hand_in_spaced(homework, are_marks_below: true)
  expect not reading.lines.any(line => line.has_stresses())
  expect reports_on(reading, row_numbers) == List.filled(row_numbers.size, SkipReason.below_line)
}

test "if each row of my marks has its line below it, only the misspelled lines' are left out" (
  homework: SpacedHomework,
) {
  (reading, row_numbers) = hand_in_spaced(homework, are_marks_below: false)
  expect reading.lines.count(line => line.has_stresses())
    == homework.count(((_, treatment, _)) => treatment == :marked)
  expect reports_on(reading, row_numbers)
    == homework
      .filter(((_, treatment, _)) => treatment == :misspelled)
      .map(((verse, _, _)) => SkipReason.not_in_poem("{verse.text}h"))
}

test "nothing that I type on a line that isn't set is kept, or said to be uncounted" {
  teacher_copy = poem_of("The sun has set\nThe birds are still", numbered(2, 2))
  author = each(Author.all)
  set_line = "x  |/\nThe birds are still"
  extra = each(
    "x   / | x   /\nThe sun has set",
    "   x\nThe sun | has set",
    "x   /                   x\nThe sun has set",
    "x   /   -\nThe sun has set",
    "x   /   unsure\nThe sun has set",
    "x   /\nThe sun / has set",
    "The sun / has set",
  )

  reading = parse("{extra}\n{set_line}", teacher_copy, 2, author)
  expect reading == parse(set_line, teacher_copy, 2, author)
  expect heard_lines(reading) == ["....", "x|/.."]
  expect not reading.has_uncounted_marks()
}

test "a whole row that can't be used is reported, even away from the set lines" {
  teacher_copy = poem_of("The sun has set\nThe birds are still", numbered(2, 2))
  (text, row_number, reason) = each(
    ("x /\n\nThe sun has set", 1, SkipReason.no_verse_below),
    ("x /\nThe sun has sat", 1, SkipReason.not_in_poem("The sun has sat")),
    ("x /\nThe sun has set\n/ x\nThe sun has set", 3, SkipReason.already_marked),
    ("w s w s\nThe sun has set", 1, SkipReason.unreadable_marks),
    ("The sun has set\nx /", 2, SkipReason.below_line),
  )

  reading = parse(text, teacher_copy, 2)
  var expected: List<SkippedRow> = [SkippedRow { row_number, reason }]
  if reason == :already_marked {
    expected.insert(0, SkippedRow { row_number: 1, reason: :not_set(0) })
  }

  expect reading.skipped == expected
  expect reading.has_uncounted_marks()
}

test "a refrain that I hand in alone is the copy that was set" {
  text = each("", "Do Not Go\n\n") + "/\nDo not go"
  expect heard(text, villanelle, numbered(3, 3)) == "... .. /.. ... ..."
  expect heard(text, villanelle, numbered(5, 5)) == "... .. ... ... /.."
}

test "my other lines still show that a refrain is a copy that wasn't set" {
  text =
    each("/\nDo not go\nx\nOld age", "x\nOld age\n/\nDo not go", "Do not go\nOld age\n/\nDo not go")
  expect heard(text, villanelle, numbered(5, 5)) == "... .. ... ... ..."
}

test "one unmarked line before the set lines is a title, even if it's misspelled" {
  text = "{each("Old age", "Old ages")}\n/\nDo not go"
  expect heard(text, villanelle, numbered(5, 5)) == "... .. ... ... /.."
}

const song = "Blow high\nBlow low\nWe sail\nAt dawn\nBlow high\nBlow low"

test "if I mark all of a chorus, it's the copy that has the set line" {
  expect heard("x\nBlow high\n/\nBlow low", song, numbered(6, 6)) == ".. .. .. .. .. /."
}

test "a misspelled line may open the set lines" {
  text = each("", "Blow High\n\n") + "x\nBlow hi\n/\nBlow low"
  expect heard(text, song, numbered(5, 6)) == ".. .. .. .. .. /."
}

const triolet = "Come back\nMy dear\nThe night\nCome back\nThe light\nMy dear"

test "a title doesn't draw the set line back to the start of the poem" {
  expect heard("Come Back\n\n/\nMy dear", triolet, numbered(6, 6)) == ".. .. .. .. .. /."
}

test "if I skip a set line, the others aren't taken for copies that have no gap" {
  expect heard("x\nCome back\n/\nMy dear", triolet, numbered(4, 6)) == ".. .. .. x. .. /."
}

fn range_in(line_count: Size, ends: (u8, u8)) -> LineRange {
  (a, b) = (Int(ends.0) % line_count, Int(ends.1) % line_count)
  LineRange { first: min(a, b), last: max(a, b) }
}

fn with_none_left_out(homework: Homework) -> Homework {
  homework.map(((verse, how)) => (verse, if how == :left_out { Treatment.marked } else { how }))
}

fn expect_own_marks(lines: [Text], homework: Homework, set_lines: LineRange) {
  for line, found in lines {
    is_counted = set_lines.first <= line <= set_lines.last and homework[line].1 == :marked
    expect found == if is_counted { marks_for(line).join("") } else { "...." }
  }
}

fn expect_marks_in_order(lines: [Text], homework: Homework, set_lines: LineRange) {
  var typed = List<Text>()
  for line in set_lines.first..=set_lines.last {
    if homework[line].1 == :marked { typed.push(marks_for(line).join("")) }
  }

  expect lines.filter(found => found != "....") == typed
}

test "if I copy the whole poem, each set line has the marks that I typed above it, and no other has any" (
  drawn: Homework,
  title: Verse?,
  ends: (u8, u8),
) {
  homework = with_none_left_out(drawn)
  set_lines = range_in(homework.size, ends)
  expect_own_marks(hand_in(homework, title, set_lines), homework, set_lines)
}

// With a title, all but one of the lines could be the whole poem.
fn hand_in_set_lines(homework: Homework, title: Verse?, set_lines: LineRange) -> List<Text> {
  var just_set = homework
  for line in 0..homework.size {
    if not set_lines.has(line) { just_set[line].1 = :left_out }
  }

  can_have_title = set_lines.count() != homework.size - 1
  hand_in(just_set, if can_have_title { title } else { none }, set_lines)
}

test "if I copy just the set lines, each has the marks that I typed above it" (
  drawn: Homework,
  title: Verse?,
  ends: (u8, u8),
) {
  homework = with_none_left_out(drawn)
  set_lines = range_in(homework.size, ends)
  expect_own_marks(hand_in_set_lines(homework, title, set_lines), homework, set_lines)
}

test "whichever set lines I leave out, my rows of marks on the others are all used, in order" (
  homework: Homework,
  title: Verse?,
  ends: (u8, u8),
) {
  set_lines = range_in(homework.size, ends)
  expect_marks_in_order(hand_in_set_lines(homework, title, set_lines), homework, set_lines)
}

// These are so alike that a row with a typo is near several of them.
table CloseVerse | text: Str {
  short          | "a b c"
  plain          | "a b c a b"
  changed        | "a b c a c"
  longer         | "a b c a b c"
}

type CloseLines = List<(CloseVerse, Bool)> where 1 <= it.size <= 8

test "if I copy the whole poem, one wrong letter in an unmarked line never moves my marks" (
  drawn: CloseLines,
  title: CloseVerse?,
  typo: Typo,
  ends: (u8, u8),
) {
  verses = drawn.map(((verse, _)) => Text(verse.text))
  (whole, set_lines) = (verses.join("\n"), range_in(drawn.size, ends))
  heading = "{title?.text else ""}\n"
  rows = drawn.map(((verse, is_marked)) => "{if is_marked { "/\n" } else { "" }}{verse.text}")
  meant = reading_of(heading + rows.join("\n"), whole, set_lines).lines
  for line, (verse, is_marked) in drawn {
    wrong = typo.made_in(verse.text)
    if is_marked or verses.has(wrong) { continue }
    mistyped = rows[..line] + [wrong] + rows[line + 1..]
    expect reading_of(heading + mistyped.join("\n"), whole, set_lines).lines == meant
  }
}

test "a line that I mistype and then type again doesn't move my marks in a whole poem" {
  text = "The woods are lovely\nAnd mils to go\n/\nAnd miles to go\nx\nAnd miles to go"
  expect heard(text, woods, numbered(3, 3)) == "..... .... x..."
}

test "a number that's near a line doesn't take the places of the lines that I mistyped" {
  text = "Oh\nWe sails\n/\nWe sail\nWe sails\n5\nx\nWe sail"
  expect heard("We sal\n{text}", "We sail\nOh" + "\nWe sail".repeat(4), numbered(1, 6))
    == ".. . .. /. .. x."
}

// Each is a line of the poem, and whether the student types a number before it.
type NumberedHomework = List<(Verse, Treatment, Bool)> where 1 <= it.size <= 16

// Any number is within two letters of the line "Oh", which comes before the line at `oh_at`.
test "numbers among my lines never reorder my marks, nor move them in a whole poem" (
  drawn: NumberedHomework,
  title: Verse?,
  oh_at: u8,
  is_whole: Bool,
) {
  var verses = "", text = "7\n{title?.text else ""}\n", meant = List<Text>()
  for line, (verse, treatment, has_number) in drawn {
    if line == Int(oh_at) % drawn.size {
      verses.add("Oh\n")
      text.add("Oh\n")
      meant.push(".")
    }

    how = if is_whole and treatment == :left_out { Treatment.marked } else { treatment }
    verses.add("{verse.text}\n")
    if has_number { text.add("{line}\n") }
    text.add(typed_as(how, verse, line))
    meant.push(if how == :marked { marks_for(line).join("") } else { "...." })
  }

  found = heard_lines(reading_of(text, verses))
  expect found.filter(each => not each.has('.')) == meant.filter(each => not each.has('.'))
  if is_whole { expect found == meant }
}

type FewPairs = List<(TypedRow, Typed)> where it.size <= 3

test "if my row of marks has a stress, and none of mine is counted, I'm told why" (
  drawn: FewPairs,
) {
  rows = drawn.flat_map(((above, below)) => [above, TypedRow.fixed(below)])
  if rows.all(row => row.mark_count() == 0) { return }
  for first in 1..=3 {
    for last in first..=3 {
      reading = reading_of(file_of(rows), woods, numbered(first, last))
      expect reading.lines.any(line => line.has_stresses() or not line.strays.is_empty())
        or not reading.skipped.is_empty()
    }
  }
}

test "I'm told where each row of my marks went, in order, just if no set line has a stress" (
  drawn: Homework,
  ends: (u8, u8),
) {
  homework = with_none_left_out(drawn)
  set_lines = range_in(homework.size, ends)
  has_stress = homework[set_lines.first..set_lines.last + 1].any(((_, how)) => how == :marked)
  var text = "", row_numbers = List<Int>(), reasons = List<SkipReason>()
  for line, (verse, how) in homework {
    if how is :marked | :misspelled { row_numbers.push(text.count("\n") + 1) }
    if how == :marked and not has_stress { reasons.push(:not_set(line)) }
    if how == :misspelled { reasons.push(:not_in_poem("{verse.text}h")) }
    text.add(typed_as(how, verse, line))
  }

  expect reports_on(reading_of(text, verses_of(homework), set_lines), row_numbers) == reasons
}
