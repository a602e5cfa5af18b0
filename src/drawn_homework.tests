// A poem with refrains and a student's copy of it, for tests to draw.
import ./line_range { LineRange }
import ./reading { Reading }
import ./skipped_row { SkipReason }

// With so few different lines, most drawn poems have refrains.
pub table DrawnLine | text: Str {
  one               | "a a a a"
  two               | "b b b b"
  three             | "c c c c"
}

pub type Letter = a | b | c | x
pub type Typo = added(at: u8, Letter) | dropped(at: u8) | changed(at: u8, Letter)

// The letters of `verse` have spaces between them.
pub fn Typo.made_in(self, verse: Str) -> Text {
  var letters = verse.words().map(letter => Text(letter))
  count = letters.size
  match self {
    :added(at, letter) => letters.insert(Int(at) % (count + 1), letter.name)
    :dropped(at) => _ = letters.remove(Int(at) % count)
    :changed(at, letter) => letters[Int(at) % count] = letter.name
  }

  letters.join(" ")
}

// A `misspelled` line has marks above it, and a `mistyped` one has none.
pub type Treatment = marked | unmarked | misspelled | mistyped(Typo) | left_out
pub type Homework = List<(DrawnLine, Treatment)> where 1 <= it.size <= 16

// Each line's marks spell its index in binary, so they show which line they were meant for.
pub fn marks_for(line: Int) -> List<Text> {
  [8, 4, 2, 1].map(bit => Text(if line / bit % 2 == 1 { "/" } else { "x" }))
}

pub fn typed_as(
  treatment: Treatment,
  verse: DrawnLine,
  line: Int,
  are_marks_below: Bool = false,
) -> Text {
  marks = marks_for(line).join(" ") + "\n"
  (above, below) = if are_marks_below { ("", marks[..]) } else { (marks[..], "") }
  match treatment {
    :marked => "{above}{verse.text}\n{below}"
    :unmarked => "{verse.text}\n"
    :misspelled => "{above}{verse.text}h\n{below}"
    :mistyped(typo) => "{typo.made_in(verse.text)}\n"
    :left_out => ""
  }
}

pub fn verses_of(homework: Homework) -> Text { homework.map(((verse, _)) => verse.text).join("\n") }

// Other rows may be reported too, since a line such as "a a a ah" looks like another notation.
pub fn reports_on(student: Reading, row_numbers: [Int]) -> List<SkipReason> {
  student.skipped.filter(row => row_numbers.has(row.row_number)).map(row => row.reason)
}

pub fn range_in(line_count: Size, ends: (u8, u8)) -> LineRange {
  (a, b) = (Int(ends.0) % line_count, Int(ends.1) % line_count)
  LineRange { first: min(a, b), last: max(a, b) }
}

pub fn with_none_left_out(homework: Homework) -> Homework {
  homework.map(((verse, how)) => (verse, if how == :left_out { Treatment.marked } else { how }))
}
