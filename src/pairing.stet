// Pairs each row of marks with the line right below it.
import unicode
import ./poem
import ./row_kind { FileRow }
import ./skipped_row { SkipReason, SkippedRow }
import ./typed_line { MarkedVerse, TypedLine, Verse }

// `skipped` has the rows of marks that can't be used.
pub data Pairing { lines: List<TypedLine>, skipped: List<SkippedRow> }

// Any row with letters could be a misspelled line, but a divider couldn't.
fn has_verse_below(rows: [FileRow], index: Size) -> Bool {
  rows.get(index + 1) is some(row) and not poem.letters_of(row.text).is_empty()
}

// Marks between two lines could be meant for either, so only the first and last rows can tell.
fn marks_seem_below(rows: [FileRow]) -> Bool {
  first = rows.find_where(row => row.kind is :marks(_)) else return false
  last = rows.find_last_where(row => row.kind is :marks(_)) else return false
  rows.get(first - 1)?.kind is some(:verse(_))
    and rows.get(last - 1)?.kind is some(:verse(_))
    and not has_verse_below(rows, last)
}

// Returns why the row's marks can't be used, or none if they can or it has none.
fn reason_to_skip(row: FileRow, below: read FileRow?, are_below: Bool) -> SkipReason? {
  match row.kind {
    :marks(_) if are_below => :below_line
    :marks(_) => {
      next = below else return :no_verse_below
      match next.kind {
        :verse(_) => none
        :unreadable_marks | :other_text => :not_in_poem(unicode.trim(next.text))
        :blank | :marks(_) => :no_verse_below
      }
    }
    :unreadable_marks => :unreadable_marks
    :blank | :verse(_) | :other_text => none
  }
}

// Returns what a row stands for, if the one above it has no marks for it.
fn unmarked_line(row: FileRow) -> TypedLine? {
  match row.kind {
    :verse(choices) => :unmarked(Verse { text: row.text, choices })
    :unreadable_marks | :other_text => :loose_text(row.text)

    // Text that opens with a loose quotation mark or slash has been taken for marks and a remark.
    :marks(marks) if marks.remark_column is not none => :loose_text(row.text)
    :blank | :marks(_) => none
  }
}

fn line_under(above: read FileRow?, row: FileRow) -> TypedLine? {
  some(FileRow { number, kind: :marks(marks), .. }) = above else return unmarked_line(row)
  match row.kind {
    :verse(choices) =>
      :marked(MarkedVerse { verse: Verse { text: row.text, choices }, marks, row_number: number })
    :unreadable_marks | :other_text => :misspelled
    :blank | :marks(_) => none
  }
}

pub fn pair(rows: [FileRow]) -> Pairing {
  // A row with a stress is never just dropped.
  claim if rows.any(row => row.kind.has_stress()) {
    result.skipped.size > 0 or result.lines.any(line => line.has_stress())
  }

  claim if result.skipped.any(row => row.reason is :below_line) { marks_seem_below(rows) }

  are_below = marks_seem_below(rows)
  var lines = List<TypedLine>(), skipped = List<SkippedRow>()
  for at, row in rows {
    // A row's marks are used when the row below it is reached.
    invariant every done in 0..at {
      if rows[done].kind.has_stress() {
        skipped.size > 0
          or lines.any(line => line.has_stress())
          or done == at - 1 and not are_below and rows.get(at)?.kind is some(:verse(_))
      }
    }

    if reason_to_skip(row, rows.get(at + 1), are_below) is some(reason) {
      skipped.push(SkippedRow { row_number: row.number, reason })
    }

    found = if are_below { unmarked_line(row) } else { line_under(rows.get(at - 1), row) }
    if found is some(line) { lines.push(line) }
  }

  Pairing { lines, skipped }
}
