// One student's file: copies of the poem's lines, with a row of marks right above each. The
// teacher's key is typed in the same way.
import ./beats { Author }
import ./pairing { Pairing }
import ./placement
import ./poem { Poem }
import ./row_kind
import ./scansion { Heard, Scansion }
import ./skipped_row { SkippedRow }

// `lines` has an entry for each line of the poem, whether or not the student marked it. One that
// isn't set is always unmarked.
pub data Reading { lines: List<Scansion>, skipped: List<SkippedRow> }

pub spec fn Reading.keeps_to_set_lines(self, teacher_copy: Poem) -> Bool {
  @lines.size == teacher_copy.lines.size and every at, line in @lines {
    if teacher_copy.leaves_out(at) {
      line.heard.all(each => each == Heard {}) and line == Scansion { heard: line.heard }
    }
  }
}

pub fn Reading.has_stresses(self) -> Bool { @lines.any(line => line.has_stresses()) }

pub fn Reading.has_uncounted_marks(self) -> Bool {
  not @skipped.is_empty() or @lines.any(line => line.has_uncounted_marks())
}

pub fn parse(text: Str, teacher_copy: Poem, slip: Size, author: Author = :student) -> Reading {
  // Nobody is told that their marks are below if each row of them has a line right below it, even
  // a misspelled one.
  spec all_rows = text.lines()
  claim if result.skipped.any(row => row.reason is :below_line) {
    any index, row in row_kind.classify_all(all_rows, teacher_copy, author) {
      row.kind is :marks(_)
        and (index + 1 == all_rows.size or poem.letters_of(all_rows[index + 1]).is_empty())
    }
  }

  // Nothing is kept from a line that isn't set: no stress, no bar and nothing to give a note on.
  claim result.keeps_to_set_lines(teacher_copy)

  // If a student's row of marks has a stress, then one is counted or there's a reason to report.
  claim if author == :student
      and row_kind.classify_all(all_rows, teacher_copy, author).any(row => row.kind.has_stress()) {
    not result.skipped.is_empty() or result.lines.any(line => line.shows_marks())
  }

  rows = row_kind.classify_all(text.lines(), teacher_copy, author)
  Pairing { lines: typed, skipped } = pairing.pair(rows)
  var reading = Reading { lines: teacher_copy.lines.map(Scansion.unmarked), skipped }
  var is_marked = List.filled(teacher_copy.lines.size, false)
  var left_out = List<SkippedRow>()
  placed = placement.place(typed, teacher_copy)
  for at, each in placed {
    invariant if placed[..at].any(done => done.typed.has_stress()) {
      reading.skipped.size + left_out.size > 0
        or any done, scanned in reading.lines { is_marked[done] and scanned.shows_marks() }
    }

    :marked(marked) = each.typed else continue
    (line, row_number) = (each.line, marked.row_number)
    if is_marked[line] {
      reading.skipped.push(SkippedRow { row_number, reason: :already_marked })
    } else if teacher_copy.set_lines.has(line) {
      reading.lines[line] =
        scansion.scan(marked.marks, marked.verse.text, teacher_copy.lines[line], slip)
    } else {
      left_out.push(SkippedRow { row_number, reason: :not_set(line) })
    }

    is_marked[line] = true
  }

  // A key with nothing in the set lines has a refusal of its own.
  if author == :student and not reading.has_stresses() { reading.skipped.append(left_out) }

  // This comes after the scans, which replace whole lines, since any copy of a line may have them.
  for each in placed {
    line = each.line
    verse = each.typed.verse() else continue
    if not teacher_copy.set_lines.has(line) { continue }
    if verse.text.count("/") > teacher_copy.lines[line].slash_count() {
      reading.lines[line].has_added_slashes = true
    }
  }

  reading.skipped.sort_by(row => row.row_number)
  reading
}
