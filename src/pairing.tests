import ./fixtures { heard, reading_of }
import ./drawn_homework { DrawnLine, Treatment, reports_on, typed_as, verses_of }
import ./reading { Reading }

test "marks above a line that isn't in the poem are reported" {
  expect reading_of("x /\n The wood is lovely").skipped
    == [SkippedRow { row_number: 1, reason: :not_in_poem("The wood is lovely") }]
}

test "marks with no verse right below them are reported" {
  text = "/\n\nThe woods are lovely\n/\nx\nAnd miles to go\n/"
  expect heard(text) == "..... x... ...."
  expect reading_of(text).skipped
    == [1, 4, 7].map(row_number => SkippedRow { row_number, reason: :no_verse_below })
}

test "one row of marks below its line is reported as below it" {
  ending = each("", "\n", "\n\nAnd miles to go", "\n-----")
  reading = reading_of("Ann Xu\nThe woods are lovely\nx   /  maybe{ending}")
  expect reading.skipped == [SkippedRow { row_number: 3, reason: :below_line }]
}

test "a row in another notation keeps its own report when the marks are below" {
  expect reading_of("The woods are lovely\nw s w s\nAnd miles to go\nx /").skipped == [
    SkippedRow { row_number: 2, reason: :unreadable_marks },
    SkippedRow { row_number: 4, reason: :below_line },
  ]
}

test "a misspelled last line doesn't make my marks seem to be below" {
  last = each("And mils to go", "And mils / to go")
  expect heard("The woods are lovely\nx\nAnd miles to go\n/\n{last}") == "..... x... ...."
}

test "marks are only taken to be below if both the first and last rows follow a line" {
  expect heard("Ann Xu\nx\nThe woods are lovely\n/") == "x.... .... ...."
  expect heard("The woods are lovely\nx\nAnd miles to go\n\n/") == "..... x... ...."
}

// What may come between one line, with its marks, and the next.
table Between | text: Str {
  nothing     | ""
  blank       | "\n"
  divider     | "* * *\n"
  heading     | "\nPart two\n"
}

type SpacedHomework = List<(DrawnLine, Treatment, Between)> where 1 <= it.size <= 16

// Also returns the numbers of the rows of marks.
fn hand_in_spaced(homework: SpacedHomework, are_marks_below: Bool) -> (Reading, List<Int>) {
  var text = "", row_numbers = List<Int>()
  for line, (verse, treatment, between) in homework {
    if treatment is :marked | :misspelled {
      row_numbers.push(text.count("\n") + if are_marks_below { 2 } else { 1 })
    }

    text.add(typed_as(treatment, verse, line, are_marks_below) + between.text)
  }

  (reading_of(text, verses_of(homework.map(((verse, how, _)) => (verse, how)))), row_numbers)
}

test "if I mark my first and last lines from below, no line gets a stress, and I'm told of each row" (
  drawn: SpacedHomework,
) {
  var homework = drawn
  homework[0].1 = :marked
  homework[drawn.size - 1].1 = :marked
  (reading, row_numbers) = hand_in_spaced(homework, are_marks_below: true)
  expect not reading.lines.any(line => line.has_stresses())
  expect reports_on(reading, row_numbers) == List.filled(row_numbers.size, SkipReason.below_line)
}

test "if each row of my marks has its line below it, only the misspelled lines' are left out" (
  homework: SpacedHomework,
) {
  (reading, row_numbers) = hand_in_spaced(homework, are_marks_below: false)
  expect reading.lines.count(line => line.has_stresses())
    == homework.count(((_, treatment, _)) => treatment == :marked)
  expect reports_on(reading, row_numbers)
    == homework
      .filter(((_, treatment, _)) => treatment == :misspelled)
      .map(((verse, _, _)) => SkipReason.not_in_poem("{verse.text}h"))
}
