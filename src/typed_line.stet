// The rows of a student's file that may stand for lines of the poem.
import ./scansion { MarkRow }

// The lines of the poem that one of the student's lines could be, in rising order.
pub type Choices = List<Size> where it.size > 0

// A row that has just the letters of a line of the poem.
pub data Verse { text: Str, choices: read Choices }

// `row_number` is that of the marks, and counts from 1.
pub data MarkedVerse { verse: Verse, marks: read MarkRow, row_number: Int }

pub type TypedLine =
  | marked(MarkedVerse)
  | unmarked(Verse)
  | misspelled       // It isn't in the poem, but its marks show that it was meant as a line.
  | loose_text(Str)  // It isn't in the poem and has no marks, so it may be no line at all.

pub spec fn TypedLine.has_stress(self) -> Bool { self is :marked(line) and line.marks.has_stress() }

pub fn TypedLine.verse(self) -> Verse? {
  match self {
    :marked(line) => line.verse
    :unmarked(verse) => verse
    :misspelled | :loose_text(_) => none
  }
}
