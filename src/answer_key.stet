// The teacher's own scansion, which the readings are judged against.
import ./grid { Row }
import ./poem { Poem }
import ./reading
import ./scansion { Heard, Uncounted }
import ./skipped_row { SkippedRow }
import ./typing_notes

// It's typed as a reading is, but has a type of its own so that it can't be counted as one.
// Like a reading, it has no marks or bars outside the set lines.
pub type AnswerKey { pub readonly lines: List<List<Heard>> }

// A mark that was lost from the key would change every student's score.
pub type Refusal = skipped_row(SkippedRow) | uncounted(line: Size, Uncounted) | no_marks

// Tells the teacher of a mistake in the words that a student would get.
pub fn Refusal.describe(self, teacher_copy: Poem) -> Text {
  opening = "some of the key can't be counted."
  match self {
    :skipped_row(row) => "{opening} {typing_notes.on_skipped_row(row)}"
    :uncounted(line, what) =>
      "{opening} Line {line + 1} of the poem: {typing_notes.on_uncounted(what)}"
    :no_marks if teacher_copy.set_lines.count() == teacher_copy.lines.size =>
      "the key marks no syllable"
    :no_marks => "the key marks no syllable in the set lines"
  }
}

pub spec fn AnswerKey.keeps_to_set_lines(self, teacher_copy: Poem) -> Bool {
  @lines.size == teacher_copy.lines.size and every at, line in @lines {
    if teacher_copy.leaves_out(at) { line.all(each => each == Heard {}) }
  }
}

// Fails with the first mistake, taking whole rows before what's in a line.
pub fn parse(text: Str, teacher_copy: Poem, slip: Size) -> AnswerKey {
  // A key is refused just if it would set off the class copy's warning, or marks no syllable.
  spec read = reading.parse(text, teacher_copy, slip, :teacher)
  claim fails
    == (read.has_uncounted_marks()
      or read.lines.all(line => line.heard.all(each => each.sign is none)))
  claim if succeeds { result.lines == read.lines.map(line => line.heard) }
  claim if succeeds { result.keeps_to_set_lines(teacher_copy) }

  typed = reading.parse(text, teacher_copy, slip, :teacher)
  if typed.skipped.first() is some(row) { fail Refusal.skipped_row(row) }
  for at, line in typed.lines {
    if line.uncounted().first() is some(what) { fail Refusal.uncounted(at, what) }
  }

  if not typed.lines.any(line => line.heard.any(each => each.sign is not none)) {
    fail Refusal.no_marks
  }

  AnswerKey { lines: typed.lines.map(line => line.heard) }
}

// Returns the row to draw last under a line, or none if the key has no marks or bars there.
pub fn AnswerKey.row(self, line: Size) -> Row? {
  answers = @lines[line]
  if answers.all(answer => answer == Heard {}) { return none }
  Row { label: "key", cells: answers.map(Heard.cell) }
}
