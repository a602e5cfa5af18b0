// One student's file: copies of the poem's lines, with a row of marks right above each. The
// teacher's key is typed in the same way.
import unicode
import ./beats { Author }
import ./placement
import ./poem { Poem }
import ./row_kind { RowKind }
import ./scansion { Heard, MarkRow, Scansion }
import ./typed_line { MarkedVerse, TypedLine }

// Why a whole row of marks wasn't counted.
pub type SkipReason =
  | no_verse_below
  | not_in_poem(Text)
  | already_marked
  | unreadable_marks
  | below_line
  | not_set(line: Size)

// Rows count from 1, as they do in an editor.
pub data SkippedRow { row_number: Int, reason: SkipReason }

// `lines` has an entry for each line of the poem, whether or not the student marked it. One that
// isn't set is always unmarked.
pub data Reading { lines: List<Scansion>, skipped: List<SkippedRow> }

pub spec fn Reading.keeps_to_set_lines(self, teacher_copy: Poem) -> Bool {
  @lines.size == teacher_copy.lines.size and every at, line in @lines {
    if teacher_copy.leaves_out(at) {
      line.heard.all(each => each == Heard {}) and line == Scansion { heard: line.heard }
    }
  }
}

pub fn Reading.has_stresses(self) -> Bool { @lines.any(line => line.has_stresses()) }

pub fn Reading.has_uncounted_marks(self) -> Bool {
  not @skipped.is_empty() or @lines.any(line => line.has_uncounted_marks())
}

// Any row with letters could be a misspelled line, but a divider couldn't.
fn has_verse_below(rows: [Str], index: Size) -> Bool {
  rows.get(index + 1) is some(text) and not poem.letters_of(text).is_empty()
}

// Marks between two lines could be meant for either, so only the first and last rows can tell.
fn marks_seem_below(rows: [Str], kinds: [RowKind]) -> Bool {
  first = kinds.find_where(kind => kind is :marks(_)) else return false
  last = kinds.find_last_where(kind => kind is :marks(_)) else return false
  kinds.get(first - 1) is some(:verse(_))
    and kinds.get(last - 1) is some(:verse(_))
    and not has_verse_below(rows, last)
}

// Text that opens with a loose quotation mark or slash has been taken for marks and a remark.
fn may_be_text(kind: RowKind) -> Bool {
  match kind {
    :unreadable_marks | :other_text => true
    :marks(row) => row.remark_column is not none
    :blank | :verse(_) => false
  }
}

// Pairs each line with the marks above it, and also returns the rows of marks that have no line.
fn find_lines(rows: [Str], kinds: [RowKind]) -> (List<TypedLine>, List<SkippedRow>) {
  // A row with a stress is never just dropped.
  claim if kinds.any(kind => kind.has_stress()) {
    result.1.size > 0 or result.0.any(line => line.has_stress())
  }

  claim if result.1.any(row => row.reason is :below_line) { marks_seem_below(rows, kinds) }

  are_below = marks_seem_below(rows, kinds)
  var typed = List<TypedLine>(), skipped = List<SkippedRow>()

  // The marks on the row above, whose number is this row's index.
  var waiting: read MarkRow? = none
  for index, kind in kinds {
    invariant if kinds[..index].any(each => each.has_stress()) {
      skipped.size > 0
        or typed.any(line => line.has_stress())
        or waiting is some(row) and row.has_stress()
    }

    above = waiting.take()
    if kind is :marks(row) {
      if are_below {
        skipped.push(SkippedRow { row_number: index + 1, reason: :below_line })
      } else {
        waiting = row
      }
    }

    if kind is :unreadable_marks {
      skipped.push(SkippedRow { row_number: index + 1, reason: :unreadable_marks })
    }

    if above is none and may_be_text(kind) { typed.push(:loose_text(rows[index])) }

    match kind {
      :verse(choices) => {
        verse = typed_line.Verse { text: rows[index], choices }
        typed.push(
          if above is some(marks) {
            :marked(MarkedVerse { verse, marks, row_number: index })
          } else {
            :unmarked(verse)
          }
        )
      }
      :unreadable_marks | :other_text => if above is not none {
        text = unicode.trim(rows[index])
        skipped.push(SkippedRow { row_number: index, reason: :not_in_poem(text) })
        typed.push(:misspelled)
      }
      :blank | :marks(_) => if above is not none {
        skipped.push(SkippedRow { row_number: index, reason: :no_verse_below })
      }
    }
  }

  if waiting is not none {
    skipped.push(SkippedRow { row_number: rows.size, reason: :no_verse_below })
  }

  (typed, skipped)
}

pub fn parse(text: Str, teacher_copy: Poem, slip: Size, author: Author = :student) -> Reading {
  // Nobody is told that their marks are below if each row of them has a line right below it, even
  // a misspelled one.
  spec all_rows = text.lines()
  claim if result.skipped.any(row => row.reason is :below_line) {
    any index, kind in row_kind.classify_all(all_rows, teacher_copy, author) {
      kind is :marks(_)
        and (index + 1 == all_rows.size or poem.letters_of(all_rows[index + 1]).is_empty())
    }
  }

  // Nothing is kept from a line that isn't set: no stress, no bar and nothing to give a note on.
  claim result.keeps_to_set_lines(teacher_copy)

  // If a student's row of marks has a stress, then one is counted or there's a reason to report.
  claim if author == :student
      and row_kind.classify_all(all_rows, teacher_copy, author).any(kind => kind.has_stress()) {
    not result.skipped.is_empty() or result.lines.any(line => line.shows_marks())
  }

  rows = text.lines()
  kinds = row_kind.classify_all(rows, teacher_copy, author)
  (typed, skipped) = find_lines(rows, kinds)
  var reading = Reading { lines: teacher_copy.lines.map(Scansion.unmarked), skipped }
  var is_marked = List.filled(teacher_copy.lines.size, false)
  var left_out = List<SkippedRow>()
  placed = placement.place(typed, teacher_copy)
  for at, each in placed {
    invariant if placed[..at].any(done => done.typed.has_stress()) {
      reading.skipped.size + left_out.size > 0
        or any done, scanned in reading.lines { is_marked[done] and scanned.shows_marks() }
    }

    :marked(marked) = each.typed else continue
    (line, row_number) = (each.line, marked.row_number)
    if is_marked[line] {
      reading.skipped.push(SkippedRow { row_number, reason: :already_marked })
    } else if teacher_copy.set_lines.has(line) {
      reading.lines[line] =
        scansion.scan(marked.marks, marked.verse.text, teacher_copy.lines[line], slip)
    } else {
      left_out.push(SkippedRow { row_number, reason: :not_set(line) })
    }

    is_marked[line] = true
  }

  // A key with nothing in the set lines has a refusal of its own.
  if author == :student and not reading.has_stresses() { reading.skipped.append(left_out) }

  // This comes after the scans, which replace whole lines, since any copy of a line may have them.
  for each in placed {
    line = each.line
    verse = each.typed.verse() else continue
    if not teacher_copy.set_lines.has(line) { continue }
    if verse.text.count("/") > teacher_copy.lines[line].slash_count() {
      reading.lines[line].has_added_slashes = true
    }
  }

  reading.skipped.sort_by(row => row.row_number)
  reading
}
