// The notes on how marks were typed. A student gets them in the feedback, and the teacher when the
// key is refused.
import ./poem { Line }
import ./scansion { Mark, Move, Uncounted }
import ./skipped_row { SkippedRow }

pub fn on_skipped_row(skipped: SkippedRow) -> Text {
  reason = match skipped.reason {
    :no_verse_below => "there's no verse right below them."
    :below_line => "they seem to be below their line. Type them above it."
    :already_marked => "you had already marked that line."
    :unreadable_marks => "most of that row isn't marks. Type / for strong and x for weak."
    :not_in_poem(text) => "\"{text}\" isn't a line of the poem."
    :not_set(line) => "they went to line {line + 1}, which wasn't set."
  }

  "The marks in row {skipped.row_number} of your file weren't counted: {reason}"
}

fn describe(mark: Mark) -> Text { "The {mark.sign.label} mark in column {mark.column + 1}" }

pub fn on_move(move: Move, line: Line) -> Text {
  "{describe(move.mark)} was moved to {line.mention(move.syllable)}."
}

pub fn on_uncounted(uncounted: Uncounted) -> Text {
  match uncounted {
    :stray(mark) => "{describe(mark)} wasn't counted: it has no free syllable in reach."
    :unknown(column) => "The character in column {column + 1} isn't a mark, and wasn't counted."
    :remark(column) => "Your remark from column {column + 1} on wasn't read for marks."
    :added_slashes => "Slashes inside a line aren't marks or bars, and weren't counted."
  }
}
