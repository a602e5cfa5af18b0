// Fits a whole reading to each meter, and puts the meters in order of closeness.
import ./fit { Fit, Score }
import ./meters { Meter }
import ./poem { Poem }
import ./reading { Reading }

// `fits` has an entry for each line of the poem, which is none if the line has no stresses marked.
pub data Candidate { name: Text, fits: List<Fit?>, score: Score }

fn fit_reading(teacher_copy: Poem, student: Reading, meter: Meter) -> Candidate {
  // No line is fitted with any stresses but the student's, and no marked line is left out.
  claim result.fits.size == student.lines.size
  claim every at, line in student.lines {
    match result.fits[at] {
      some(found) => found.feet.flat_map(each => each.heard) == line.heard
      none => line.heard.all(each => each.stress is none)
    }
  }

  var fits = List<Fit?>(), score = Score {}
  for at, line in student.lines {
    pattern = meter.pattern(teacher_copy.lines[at].place_in_stanza)
    found = if line.has_stresses() { some(fit.fit_line(line.heard, pattern)) } else { none }
    if found is some(line_fit) { score = score.plus(line_fit.score) }
    fits.push(found)
  }

  Candidate { name: meter.name, fits, score }
}

// Meters that are equally close stay in the teacher's order.
pub fn rank(teacher_copy: Poem, student: Reading, supplied: [Meter]) -> List<Candidate> {
  claim result.size == supplied.size
  claim every meter in supplied {
    result[0].score <= fit_reading(teacher_copy, student, meter).score
  }

  var candidates = supplied.map(meter => fit_reading(teacher_copy, student, meter))
  candidates.sort_by(candidate => candidate.score)
  candidates
}
