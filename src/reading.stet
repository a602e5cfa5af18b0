// One student's file: copies of the poem's lines, with a row of marks right above each. The
// teacher's key is typed in the same way.
import unicode
import ./beats { Author }
import ./near_lines { NearLines }
import ./placement
import ./poem { Poem }
import ./row_kind { RowKind }
import ./scansion { Heard, MarkRow, Scansion }
import ./typed_line { TypedLine }

// Why a whole row of marks wasn't counted.
pub type SkipReason =
  | no_verse_below
  | not_in_poem(Text)
  | already_marked
  | unreadable_marks
  | below_line
  | not_set(line: Size)

// Rows count from 1, as they do in an editor.
pub data SkippedRow { row_number: Int, reason: SkipReason }

// `lines` has an entry for each line of the poem, whether or not the student marked it. One that
// isn't set is always unmarked.
pub data Reading { lines: List<Scansion>, skipped: List<SkippedRow> }

pub spec fn Reading.keeps_to_set_lines(self, teacher_copy: Poem) -> Bool {
  @lines.size == teacher_copy.lines.size and every at, line in @lines {
    if teacher_copy.leaves_out(at) {
      line.heard.all(each => each == Heard {}) and line == Scansion { heard: line.heard }
    }
  }
}

pub fn Reading.has_stresses(self) -> Bool { @lines.any(line => line.has_stresses()) }

pub fn Reading.has_uncounted_marks(self) -> Bool {
  not @skipped.is_empty() or @lines.any(line => line.has_uncounted_marks())
}

// Any row with letters could be a misspelled line, but a divider couldn't.
fn has_verse_below(rows: [Str], index: Size) -> Bool {
  rows.get(index + 1) is some(text) and not poem.letters_of(text).is_empty()
}

// Marks between two lines could be meant for either, so only the first and last rows can tell.
fn marks_seem_below(rows: [Str], kinds: [RowKind]) -> Bool {
  first = kinds.find_where(kind => kind is :marks(_)) else return false
  last = kinds.find_last_where(kind => kind is :marks(_)) else return false
  kinds.get(first - 1) is some(:verse(_))
    and kinds.get(last - 1) is some(:verse(_))
    and not has_verse_below(rows, last)
}

// Returns the line that an unmarked row stands for, if it's text that's nearly in the poem. One
// that opens with a loose quotation mark or slash has been taken for marks and a remark.
fn guess_line(index: Size, text: Str, kind: RowKind, near: NearLines) -> TypedLine? {
  is_text = match kind {
    :unreadable_marks | :other_text => true
    :marks(row) => row.remark_column is not none
    :blank | :verse(_) => false
  }

  if not is_text { return none }
  letters = poem.letters_of(text)
  choices = near.to(letters)
  if letters.is_empty() or choices.is_empty() { return none }
  TypedLine { index, choices, marks: none, is_guess: true }
}

// Pairs each line with the marks above it, and also returns the rows of marks that have no line.
fn find_lines(
  rows: [Str],
  teacher_copy: Poem,
  author: Author,
) -> (List<TypedLine>, List<SkippedRow>) {
  // A row with a stress is never just dropped.
  spec all_kinds = row_kind.classify_all(rows, teacher_copy, author)
  claim if all_kinds.any(kind => kind.has_stress()) {
    result.1.size > 0 or result.0.any(line => line.has_stress())
  }

  claim if result.1.any(row => row.reason is :below_line) { marks_seem_below(rows, all_kinds) }

  kinds = row_kind.classify_all(rows, teacher_copy, author)
  are_below = marks_seem_below(rows, kinds)
  near = NearLines.of(teacher_copy.lines)

  var typed = List<TypedLine>(), skipped = List<SkippedRow>()
  var waiting: MarkRow? = none  // The marks on the row above, whose number is this row's index.
  for index, kind in take kinds {
    invariant if all_kinds[..index].any(each => each.has_stress()) {
      skipped.size > 0
        or typed.any(line => line.has_stress())
        or waiting is some(row) and row.has_stress()
    }

    above = waiting.take()
    if kind is :marks(row) {
      if are_below {
        skipped.push(SkippedRow { row_number: index + 1, reason: :below_line })
      } else {
        waiting = row
      }
    }

    if kind is :unreadable_marks {
      skipped.push(SkippedRow { row_number: index + 1, reason: :unreadable_marks })
    }

    if above is none and guess_line(index, rows[index], kind, near) is some(line) {
      typed.push(line)
    }

    match take kind {
      :verse(choices) => {
        typed.push(TypedLine { index, choices, marks: above, slash_count: rows[index].count("/") })
      }
      :unreadable_marks | :other_text => if above is not none {
        text = unicode.trim(rows[index])
        skipped.push(SkippedRow { row_number: index, reason: :not_in_poem(text) })
        choices = typed_line.choices_after(typed, teacher_copy)
        typed.push(TypedLine { index, choices, marks: none })
      }
      :blank | :marks(_) => if above is not none {
        skipped.push(SkippedRow { row_number: index, reason: :no_verse_below })
      }
    }
  }

  if waiting is not none {
    skipped.push(SkippedRow { row_number: rows.size, reason: :no_verse_below })
  }

  (typed_line.without_wrong_guesses(typed, rows, teacher_copy.lines.size), skipped)
}

pub fn parse(text: Str, teacher_copy: Poem, slip: Size, author: Author = :student) -> Reading {
  // Nobody is told that their marks are below if each row of them has a line right below it, even
  // a misspelled one.
  spec all_rows = text.lines()
  claim if result.skipped.any(row => row.reason is :below_line) {
    any index, kind in row_kind.classify_all(all_rows, teacher_copy, author) {
      kind is :marks(_)
        and (index + 1 == all_rows.size or poem.letters_of(all_rows[index + 1]).is_empty())
    }
  }

  // Nothing is kept from a line that isn't set: no stress, no bar and nothing to give a note on.
  claim result.keeps_to_set_lines(teacher_copy)

  // If a student's row of marks has a stress, then one is counted or there's a reason to report.
  claim if author == :student
      and row_kind.classify_all(all_rows, teacher_copy, author).any(kind => kind.has_stress()) {
    not result.skipped.is_empty() or result.lines.any(line => line.shows_marks())
  }

  rows = text.lines()
  (typed, skipped) = find_lines(rows, teacher_copy, author)
  may_have_title = typed_line.may_have_title(typed)

  // A file that's too short to be the whole poem is likely to be just the set lines.
  var choices = typed.map(each => each.choices)
  if typed.size < teacher_copy.lines.size {
    placement.prefer_set_lines(edit choices, may_have_title, teacher_copy.set_lines)
  }

  var reading = Reading { lines: teacher_copy.lines.map(Scansion.unmarked), skipped }
  var is_marked = List.filled(teacher_copy.lines.size, false)
  var left_out = List<SkippedRow>()
  placed = placement.place(choices, may_have_title, teacher_copy.set_lines)
  for at, line in placed {
    invariant if typed[..at].any(each => each.has_stress()) {
      reading.skipped.size + left_out.size > 0
        or any done, scanned in reading.lines { is_marked[done] and scanned.shows_marks() }
    }

    marks = typed[at].marks else continue
    index = typed[at].index
    if is_marked[line] {
      reading.skipped.push(SkippedRow { row_number: index, reason: :already_marked })
    } else if teacher_copy.set_lines.has(line) {
      reading.lines[line] = scansion.scan(marks, rows[index], teacher_copy.lines[line], slip)
    } else {
      left_out.push(SkippedRow { row_number: index, reason: :not_set(line) })
    }

    is_marked[line] = true
  }

  // A key with nothing in the set lines has a refusal of its own.
  if author == :student and not reading.has_stresses() { reading.skipped.append(left_out) }

  // This comes after the scans, which replace whole lines, since any copy of a line may have them.
  for at, line in placed {
    if not teacher_copy.set_lines.has(line) { continue }
    if typed[at].slash_count > teacher_copy.lines[line].slash_count() {
      reading.lines[line].has_added_slashes = true
    }
  }

  reading.skipped.sort_by(row => row.row_number)
  reading
}
