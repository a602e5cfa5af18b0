// A whole row of marks that wasn't counted.

pub type SkipReason =
  | no_verse_below
  | not_in_poem(Text)
  | already_marked
  | unreadable_marks
  | below_line
  | not_set(line: Size)

// Rows count from 1, as they do in an editor.
pub data SkippedRow { row_number: Int, reason: SkipReason }
