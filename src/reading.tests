import ./notation { written }

const divided = "The woods are love-ly\nAnd miles to go\nAnd miles to go"

fn reading_of(text: Str) -> Reading {
  parse(text, poem.parse(divided) else panic("the test's poem has no verse"), 2)
}

fn heard(text: Str) -> Text {
  reading_of(text).lines.map(line => written(line.heard)).join(" ")
}

test "lines that a student leaves out are unmarked" {
  expect heard("") == "..... .... ...."
  expect heard("x   /\r\nThe woods are lovely\r\n") == "x/... .... ...."
}

test "a name or a title is ignored" {
  text = "Ann Xu\n=======\n\nx   /\nThe woods are lovely"
  expect heard(text) == "x/... .... ...."
  expect reading_of(text).skipped == []
}

test "lines may come in any order" {
  expect heard("/\nAnd miles to go\nx\nThe woods are lovely") == "x.... /... ...."
}

test "a refrain is taken for its next unmarked copy" {
  expect heard("/\nAnd miles to go\nx\nAnd miles to go") == "..... /... x..."
  expect heard("And miles to go\nx\nAnd miles to go") == "..... .... x..."
  expect heard("And miles to go\nx\nAnd miles to go\n/\nAnd miles to go") == "..... /... x..."
}

test "a line that's marked twice keeps its first marks" {
  text = "/\nThe woods are lovely\nx\nThe woods are lovely"
  expect heard(text) == "/.... .... ...."
  expect reading_of(text).skipped == [SkippedRow { row_number: 3, reason: :already_marked }]
}

test "marks above a line that isn't in the poem are reported" {
  expect reading_of("x /\n The wood is lovely").skipped
    == [SkippedRow { row_number: 1, reason: :not_in_poem("The wood is lovely") }]
}

test "marks with no verse right below them are reported" {
  text = "/\n\nThe woods are lovely\n/\nx\nAnd miles to go\n/"
  expect heard(text) == "..... x... ...."
  expect reading_of(text).skipped
    == [1, 4, 7].map(row_number => SkippedRow { row_number, reason: :no_verse_below })
}

test "one wrong character doesn't lose the rest of a row" {
  reading = reading_of("x   ?     x   /\nThe woods are lovely")
  expect written(reading.lines[0].heard) == "x.x/."
  expect reading.lines[0].unknown == [4]
}

table Typed | text: Str {
  one_mark  | "/"
  blank     | ""
  woods     | "The woods are lovely"
  miles     | "And miles to go"
  title     | "Stopping by Woods"
}

test "every row of marks is either used once or reported" (rows: List<Typed>) {
  reading = reading_of(rows.map(row => row.text).join("\n"))
  expect reading.lines.count(line => line.has_stresses()) + reading.skipped.size
    == rows.count(row => row == :one_mark)
}
