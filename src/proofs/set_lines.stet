// A line that isn't set counts for nothing. What these require of a reading or a key is what its
// `parse` claims.
import ../answer_key { AnswerKey }
import ../grade { Grade }
import ../line_range { LineRange }
import ../meters { Meter }
import ../poem { Poem }
import ../ranking
import ../reading { Reading }
import ../scansion { Heard }
import ../tally

// A meter's score is the sum of its fits, so a line that has none adds nothing.
pub proof fn other_lines_fit_no_meter(
  teacher_copy: Poem,
  student: Reading,
  supplied: [Meter],
  line: Size,
) {
  require teacher_copy.leaves_out(line), student.keeps_to_set_lines(teacher_copy)
  claim every candidate in ranking.rank(teacher_copy, student, supplied) {
    candidate.fits[line] is none
  }
}

pub proof fn other_lines_are_not_disputed(
  teacher_copy: Poem,
  readings: [Reading],
  line: Size,
  syllable: Size,
) {
  require teacher_copy.leaves_out(line)
  require every student in readings { student.keeps_to_set_lines(teacher_copy) }
  claim if tally.count(readings, line, syllable) returns counts { not counts.is_disputed() }
}

// A reading's score is the sum of its lines' grades. No stress or bar could earn one here.
pub proof fn other_lines_are_not_scored(
  teacher_copy: Poem,
  key: AnswerKey,
  heard: [Heard],
  line: Size,
) {
  require teacher_copy.leaves_out(line), key.keeps_to_set_lines(teacher_copy)
  require heard.size == key.lines[line].size
  claim grade.of_line(heard, key.lines[line]) == Grade {}
}

// The poem is all that the rest of the program is told about --lines.
pub proof fn setting_every_line_changes_nothing(text: Str) {
  claim if poem.parse(text) is some(whole) {
    whole.with_set_lines(LineRange { first: 0, last: whole.lines.size - 1 }) == whole
  }
}
