import ./fixtures { heard, heard_lines, numbered, poem_of, reading_of, woods }
import ./drawn_homework { Homework, range_in, reports_on, typed_as, verses_of, with_none_left_out }
import ./skipped_row { SkipReason }

test "lines that a student leaves out are unmarked" {
  expect heard("") == "..... .... ...."
  expect heard("x   /\r\nThe woods are lovely\r\n") == "x/... .... ...."
}

test "lines may come in any order" {
  expect heard("/\nAnd miles to go\nx\nThe woods are lovely") == "x.... /... ...."
}

test "a line that's marked twice keeps its first marks" {
  text = "/\nThe woods are lovely\nx\nThe woods are lovely"
  expect heard(text) == "/.... .... ...."
  expect reading_of(text).skipped == [SkippedRow { row_number: 3, reason: :already_marked }]
}

test "slashes are noted at the refrain's copy that has them, even if the marks are below" {
  text = "And miles to go\n{each("", "x /\n")}And miles / to go\n{each("", "x /\n")}"
  expect reading_of(text).lines.map(line => line.has_added_slashes) == [false, false, true]
}

test "a misspelled line's slashes aren't noted at a line of the poem" {
  expect not reading_of("x /\nThe wood / is lovely").lines.any(line => line.has_added_slashes)
}

test "nothing that I type on a line that isn't set is kept, or said to be uncounted" {
  teacher_copy = poem_of("The sun has set\nThe birds are still", numbered(2, 2))
  author = each(Author.all)
  set_line = "x  |/\nThe birds are still"
  extra = each(
    "x   / | x   /\nThe sun has set",
    "   x\nThe sun | has set",
    "x   /                   x\nThe sun has set",
    "x   /   -\nThe sun has set",
    "x   /   unsure\nThe sun has set",
    "x   /\nThe sun / has set",
    "The sun / has set",
  )

  reading = parse("{extra}\n{set_line}", teacher_copy, 2, author)
  expect reading == parse(set_line, teacher_copy, 2, author)
  expect heard_lines(reading) == ["....", "x|/.."]
  expect not reading.has_uncounted_marks()
}

test "a whole row that can't be used is reported, even away from the set lines" {
  teacher_copy = poem_of("The sun has set\nThe birds are still", numbered(2, 2))
  (text, row_number, reason) = each(
    ("x /\n\nThe sun has set", 1, SkipReason.no_verse_below),
    ("x /\nThe sun has sat", 1, SkipReason.not_in_poem("The sun has sat")),
    ("x /\nThe sun has set\n/ x\nThe sun has set", 3, SkipReason.already_marked),
    ("w s w s\nThe sun has set", 1, SkipReason.unreadable_marks),
    ("The sun has set\nx /", 2, SkipReason.below_line),
  )

  reading = parse(text, teacher_copy, 2)
  var expected: List<SkippedRow> = [SkippedRow { row_number, reason }]
  if reason == :already_marked {
    expected.insert(0, SkippedRow { row_number: 1, reason: :not_set(0) })
  }

  expect reading.skipped == expected
  expect reading.has_uncounted_marks()
}

table Typed | text: Str {
  one_mark  | "/"
  blank     | ""
  woods     | "The woods are lovely"
  miles     | "And miles to go"
  title     | "Stopping by Woods"
}

test "every row of marks is either used once or reported" (rows: List<Typed>) {
  reading = reading_of(rows.map(row => row.text).join("\n"))
  expect reading.lines.count(line => line.has_stresses()) + reading.skipped.size
    == rows.count(row => row == :one_mark)
}

table Symbol | text: Str | is_mark: Bool {
  slash      | "/"       | true
  apostrophe | "'"       | true
  ex         | "x"       | true
  bar        | "|"       | false
  dash       | "-"       | false
  dot        | "."       | false
  oh         | "o"       | false
  space      | " "       | false
}

// The only letters here are x and o, so a word has an o, and one more or an apostrophe.
fn marks_before_any_word(symbols: [Symbol]) -> Int {
  var count = 0
  for piece in symbols.split_where(symbol => symbol == :space) {
    if piece.has(:oh) and piece.count(symbol => symbol is :oh | :ex | :apostrophe) >= 2 { break }
    count += piece.count(symbol => symbol.is_mark)
  }

  count
}

type TypedRow = symbols(List<Symbol>) | fixed(Typed)

fn TypedRow.mark_count(self) -> Int {
  match self {
    :symbols(symbols) => marks_before_any_word(symbols)
    :fixed(typed) => if typed == :one_mark { 1 } else { 0 }
  }
}

fn file_of(rows: [TypedRow]) -> Text {
  texts = rows.map(row => match row {
    :symbols(symbols) => symbols.map(symbol => symbol.text).join("")
    :fixed(typed) => Text(typed.text)
  })

  texts.join("\n")
}

test "whatever else is in its row, each mark is counted or reported, and only once" (
  rows: List<TypedRow>,
) {
  mark_counts = rows.map(row => row.mark_count())
  reading = reading_of(file_of(rows))
  counted = reading.lines.sum(line => line.heard.count(each => each.stress() is not none))
  reported = reading.lines.sum(line => line.strays.size)
    + reading.skipped.sum(row => mark_counts[row.row_number - 1])

  expect counted + reported == mark_counts.sum()
  expect reported == 0 or reading.has_uncounted_marks()
}

test "the key's question marks go just where a student's weak marks would" (rows: List<TypedRow>) {
  // An x is also a letter, so the student types a weak mark that isn't.
  text = file_of(rows)
  student = reading_of(text.replace("x", "˘"))
  key = reading_of(text.replace("x", "?"), author: :teacher)
  expect key.skipped.map(row => row.row_number) == student.skipped.map(row => row.row_number)
  expect key.has_uncounted_marks() == student.has_uncounted_marks()
  expect heard_lines(key) == heard_lines(student).map(line => line.replace("x", "?"))
}

type FewPairs = List<(TypedRow, Typed)> where it.size <= 3

test "if my row of marks has a stress, and none of mine is counted, I'm told why" (
  drawn: FewPairs,
) {
  rows = drawn.flat_map(((above, below)) => [above, TypedRow.fixed(below)])
  if rows.all(row => row.mark_count() == 0) { return }
  for first in 1..=3 {
    for last in first..=3 {
      reading = reading_of(file_of(rows), woods, numbered(first, last))
      expect reading.lines.any(line => line.has_stresses() or not line.strays.is_empty())
        or not reading.skipped.is_empty()
    }
  }
}

test "I'm told where each row of my marks went, in order, just if no set line has a stress" (
  drawn: Homework,
  ends: (u8, u8),
) {
  homework = with_none_left_out(drawn)
  set_lines = range_in(homework.size, ends)
  has_stress = homework[set_lines.first..set_lines.last + 1].any(((_, how)) => how == :marked)
  var text = "", row_numbers = List<Int>(), reasons = List<SkipReason>()
  for line, (verse, how) in homework {
    if how is :marked | :misspelled { row_numbers.push(text.count("\n") + 1) }
    if how == :marked and not has_stress { reasons.push(:not_set(line)) }
    if how == :misspelled { reasons.push(:not_in_poem("{verse.text}h")) }
    text.add(typed_as(how, verse, line))
  }

  expect reports_on(reading_of(text, verses_of(homework), set_lines), row_numbers) == reasons
}
