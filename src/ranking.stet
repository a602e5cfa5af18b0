// Fits a whole reading to each meter, and puts the meters in order of closeness.
import ./fit { Fit, Score }
import ./foot { Foot }
import ./meters { Meter }
import ./poem { Poem }
import ./reading { Reading }
import ./scansion { Heard }

// `fits` has an entry for each line of the poem, which is none if the line has no stresses marked.
pub data Candidate { name: Text, fits: List<Fit?>, score: Score }

// Whether the feet hold just what the student heard, in forms that the teacher declared for this
// line of this meter. A variation has to be heard exactly.
spec fn follows(feet: [Foot], heard: [Heard], meter: Meter, place_in_stanza: Int) -> Bool {
  feet.flat_map(each => each.heard) == heard
    and feet.size == meter.feet_at(place_in_stanza).size
    and every at, each in feet {
      meter.allows(place_in_stanza, at, each.form)
        and (each.form.variation is none or each.departure_count() == 0)
    }
}

spec fn is_closest_fit(found: Fit, heard: [Heard], meter: Meter, place_in_stanza: Int) -> Bool {
  follows(found.feet, heard, meter, place_in_stanza)
    and found.score.cost() == fit.cost_of(found.feet, heard)
    and every other: List<Foot> {
      if follows(other, heard, meter, place_in_stanza) {
        found.score.cost().is_at_most(fit.cost_of(other, heard))
      }
    }
}

spec fn is_total(score: Score, fits: [Fit?]) -> Bool {
  score.departures == fits.sum(each => each?.score.departures else 0)
    and score.bar_conflicts == fits.sum(each => each?.score.bar_conflicts else 0)
    and score.miscounts == fits.sum(each => each?.score.miscounts else 0)
    and score.variations == fits.sum(each => each?.score.variations else 0)
}

// A candidate has its meter's name, the closest fit of each marked line and the sum of their
// scores.
spec fn Candidate.is_for(self, teacher_copy: Poem, student: Reading, meter: Meter) -> Bool {
  @name == meter.name
    and is_total(@score, @fits)
    and @fits.size == student.lines.size <= teacher_copy.lines.size
    and every at, line in student.lines {
      match @fits[at] {
        some(found) => line.heard.any(each => each.stress() is not none)
          and is_closest_fit(found, line.heard, meter, teacher_copy.lines[at].place_in_stanza)
        none => line.heard.all(each => each.stress() is none)
      }
    }
}

fn fit_to_meter(heard: [Heard], meter: Meter, place_in_stanza: Size) -> Fit {
  claim is_closest_fit(result, heard, meter, place_in_stanza)

  fit.fit_line(heard, meter.pattern(place_in_stanza))
}

fn fit_reading(teacher_copy: Poem, student: Reading, meter: Meter) -> Candidate {
  // No line is fitted with any stresses but the student's, and no marked line is left out.
  claim result.is_for(teacher_copy, student, meter)

  var fits = List<Fit?>(), score = Score {}
  for at, line in student.lines {
    place = teacher_copy.lines[at].place_in_stanza
    found = if line.has_stresses() { some(fit_to_meter(line.heard, meter, place)) } else { none }
    if found is some(line_fit) { score = score.plus(line_fit.score) }
    fits.push(found)
  }

  Candidate { name: meter.name, fits, score }
}

// Meters that are equally close stay in the teacher's order.
pub fn rank(teacher_copy: Poem, student: Reading, supplied: [Meter]) -> List<Candidate> {
  claim result.size == supplied.size
  claim every meter in supplied {
    result[0].score <= fit_reading(teacher_copy, student, meter).score
  }

  // Each candidate, the first included, is this student's fit to a supplied meter, and each
  // supplied meter has one. The closer of two always comes first.
  claim every candidate in result {
    any meter in supplied { candidate.is_for(teacher_copy, student, meter) }
  }

  claim every meter in supplied {
    any candidate in result { candidate.is_for(teacher_copy, student, meter) }
  }

  claim every later, candidate in result {
    every earlier in 0..later {
      result[earlier].score.cost().is_at_most(candidate.score.cost())
    }
  }

  var candidates = supplied.map(meter => fit_reading(teacher_copy, student, meter))
  candidates.sort_by(candidate => candidate.score)
  candidates
}
