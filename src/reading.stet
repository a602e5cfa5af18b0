// One student's file: copies of the poem's lines, with a row of marks right above each. The
// teacher's key is typed in the same way.
import ./beats { Author }
import ./pairing
import ./placement { Placed }
import ./poem { Line, Poem }
import ./row_kind
import ./scansion { Heard, Scansion }
import ./skipped_row { SkippedRow }
import ./typed_line { MarkedVerse }

// `lines` has an entry for each line of the poem, whether or not the student marked it. One that
// isn't set is always unmarked.
pub data Reading { lines: List<Scansion>, skipped: List<SkippedRow> }

pub spec fn Reading.keeps_to_set_lines(self, teacher_copy: Poem) -> Bool {
  @lines.size == teacher_copy.lines.size and every at, line in @lines {
    if teacher_copy.leaves_out(at) {
      line.heard.all(each => each == Heard {}) and line == Scansion { heard: line.heard }
    }
  }
}

pub fn Reading.has_stresses(self) -> Bool { @lines.any(line => line.has_stresses()) }

pub fn Reading.has_uncounted_marks(self) -> Bool {
  not @skipped.is_empty() or @lines.any(line => not line.uncounted().is_empty())
}

// What counts from all that a student typed for one line of the poem: the first copy with marks,
// and slashes in any copy.
data Copies { marked: MarkedVerse? = none, has_added_slashes: Bool = false }

spec fn Copies.has_stress(self) -> Bool { @marked is some(line) and line.marks.has_stress() }

// Returns an entry for each line of the poem, and the rows of marks whose line already had one.
fn gather(placed: [Placed], teacher_copy: Poem) -> (List<Copies>, List<SkippedRow>) {
  from placed
  claim result.0.size == teacher_copy.lines.size
  claim result.1.all(row => row.reason is :already_marked)
  claim if placed.any(each => each.typed.has_stress()) {
    result.1.size > 0 or result.0.any(each => each.has_stress())
  }

  var copies = List.filled(teacher_copy.lines.size, Copies {}), second_tries = List<SkippedRow>()
  for each in placed {
    edit found = copies[each.line]
    if each.typed.verse() is some(verse)
        and teacher_copy.lines[each.line].has_fewer_slashes_than(verse.text) {
      found.has_added_slashes = true
    }

    :marked(marked) = each.typed else continue
    if found.marked is none {
      found.marked = marked
    } else {
      second_tries.push(SkippedRow { row_number: marked.row_number, reason: :already_marked })
    }
  }

  (copies, second_tries)
}

fn Copies.scan(self, line: Line, slip: Size) -> Scansion {
  claim if @has_stress() { result.shows_marks() }

  scanned = match @marked {
    some(marked) => scansion.scan(marked.marks, marked.verse.text, line, slip)
    none => Scansion.unmarked(line)
  }

  Scansion { ..scanned, has_added_slashes: @has_added_slashes }
}

fn scan_set_lines(copies: [Copies], teacher_copy: Poem, slip: Size) -> List<Scansion> {
  List.filled_by(copies.size, at => {
    line = teacher_copy.lines[at]
    if teacher_copy.set_lines.has(at) {
      copies[at].scan(line, slip)
    } else {
      Scansion.unmarked(line)
    }
  })
}

fn rows_on_other_lines(copies: [Copies], teacher_copy: Poem) -> List<SkippedRow> {
  claim result.all(row => row.reason is :not_set(_))
  claim every at, each in copies {
    if each.has_stress() { teacher_copy.set_lines.has(at) or result.size > 0 }
  }

  var rows = List<SkippedRow>()
  for at, each in copies {
    if each.marked is some(marked) and not teacher_copy.set_lines.has(at) {
      rows.push(SkippedRow { row_number: marked.row_number, reason: :not_set(at) })
    }
  }

  rows
}

pub fn parse(text: Str, teacher_copy: Poem, slip: Size, author: Author = :student) -> Reading {
  // Nobody is told that their marks are below if each row of them has a line right below it, even
  // a misspelled one.
  spec all_rows = text.lines()
  claim if result.skipped.any(row => row.reason is :below_line) {
    any index, row in row_kind.classify_all(all_rows, teacher_copy, author) {
      row.kind is :marks(_)
        and (index + 1 == all_rows.size or poem.letters_of(all_rows[index + 1]).is_empty())
    }
  }

  // Nothing is kept from a line that isn't set: no stress, no bar and nothing to give a note on.
  claim result.keeps_to_set_lines(teacher_copy)

  // If a student's row of marks has a stress, then one is counted or there's a reason to report.
  claim if author == :student
      and row_kind.classify_all(all_rows, teacher_copy, author).any(row => row.kind.has_stress()) {
    not result.skipped.is_empty() or result.lines.any(line => line.shows_marks())
  }

  rows = row_kind.classify_all(text.lines(), teacher_copy, author)
  paired = pairing.pair(rows)
  (copies, second_tries) = gather(placement.place(paired.lines, teacher_copy), teacher_copy)
  var reading = Reading {
    lines: scan_set_lines(copies, teacher_copy, slip),
    skipped: paired.skipped + second_tries,
  }

  // A key with nothing in the set lines has a refusal of its own.
  if author == :student and not reading.has_stresses() {
    reading.skipped.append(rows_on_other_lines(copies, teacher_copy))
  }

  reading.skipped.sort_by(row => row.row_number)
  reading
}
