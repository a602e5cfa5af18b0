// Judges a reading against the teacher's key.
import ./answer_key { AnswerKey }
import ./beats { Beat, Sign }
import ./reading { Reading }
import ./scansion { Heard }
import ./tally { Tally }

pub type Verdict = matched | differed | unmarked

pub fn judge(stress: Beat?, answer: Sign) -> Verdict {
  claim (result == :unmarked) == (stress is none)
  claim (result == :differed) == are_opposite(stress, answer.beat)

  heard = stress else return :unmarked
  if answer == :either or answer == heard.sign() { :matched } else { :differed }
}

spec fn are_opposite(a: Beat?, b: Beat?) -> Bool {
  a == :strong and b == :weak or a == :weak and b == :strong
}

pub data Grade { matched: Int = 0, differed: Int = 0, unmarked: Int = 0, bar_differences: Int = 0 }

pub fn Grade.judged(self) -> Int { @matched + @differed + @unmarked }

spec fn opposite_stresses(heard: [Heard], answers: [Heard]) -> Int {
  range_list(0, answers.size)
    .count(at => are_opposite(heard.get(at)?.stress(), answers[at].sign?.beat))
}

spec fn missing_stresses(heard: [Heard], answers: [Heard]) -> Int {
  range_list(0, answers.size)
    .count(at => answers[at].sign is not none and heard.get(at)?.stress() is none)
}

spec fn unshared_bars(heard: [Heard], answers: [Heard]) -> Int {
  if answers.all(answer => not answer.has_bar_before) { return 0 }
  range_list(0, answers.size)
    .count(at => heard.get(at)?.has_bar_before != answers[at].has_bar_before)
}

// `answers` is the key's copy of the line.
pub fn of_line(heard: [Heard], answers: [Heard]) -> Grade {
  require heard.size == answers.size
  claim result.matched + result.differed + result.unmarked
    == answers.count(answer => answer.sign is not none)
  claim result.differed == opposite_stresses(heard, answers)
  claim result.unmarked == missing_stresses(heard, answers)
  claim result.bar_differences == unshared_bars(heard, answers)

  has_bars = answers.any(answer => answer.has_bar_before)
  var grade = Grade {}
  for at, answer in answers {
    invariant grade.bar_differences
      == if has_bars {
        range_list(0, at)
          .count(gap => heard.get(gap)?.has_bar_before != answers[gap].has_bar_before)
      } else {
        0
      }

    if has_bars and heard[at].has_bar_before != answer.has_bar_before { grade.bar_differences += 1 }
    sign = answer.sign else continue
    match judge(heard[at].stress(), sign) {
      :matched => grade.matched += 1
      :differed => grade.differed += 1
      :unmarked => grade.unmarked += 1
    }
  }

  grade
}

pub fn of_reading(student: Reading, key: AnswerKey) -> Grade {
  require student.lines.size == key.lines.size

  // Every syllable that the key marks is judged once, even in a line that the student skipped.
  claim result.matched + result.differed + result.unmarked
    == key.lines.sum(line => line.count(answer => answer.sign is not none))

  spec lines = range_list(0, key.lines.size)
  claim result.differed
    == lines.sum(at => opposite_stresses(student.lines[at].heard, key.lines[at]))
  claim result.unmarked == lines.sum(at => missing_stresses(student.lines[at].heard, key.lines[at]))
  claim result.bar_differences
    == lines.sum(at => unshared_bars(student.lines[at].heard, key.lines[at]))

  var total = Grade {}
  for at, answers in key.lines {
    line = of_line(student.lines[at].heard, answers)
    total.matched += line.matched
    total.differed += line.differed
    total.unmarked += line.unmarked
    total.bar_differences += line.bar_differences
  }

  total
}

// Judges the whole class at one syllable that the key marks.
pub fn of_class(counts: Tally, answer: Sign) -> Grade {
  (matched, differed) = match answer {
    :strong => (Int(counts.strong), Int(counts.weak))
    :weak => (Int(counts.weak), Int(counts.strong))
    :either => (counts.strong + counts.weak, 0)
  }

  Grade { matched, differed, unmarked: counts.unmarked }
}

pub fn Grade.is_mostly_against(self) -> Bool { @differed > @matched }

// The class copy judges each reading just as its own feedback does. The requirements are what
// `tally.count` claims of its result.
pub proof fn class_is_judged_alike(
  readings: [Reading],
  line: Size,
  syllable: Size,
  counts: Tally,
  answer: Sign,
) {
  require counts.strong == readings.count(each => tally.stress_in(each, line, syllable) == :strong)
  require counts.weak == readings.count(each => tally.stress_in(each, line, syllable) == :weak)

  spec matched =
    readings.count(each => judge(tally.stress_in(each, line, syllable), answer) == :matched)
  spec differed =
    readings.count(each => judge(tally.stress_in(each, line, syllable), answer) == :differed)
  claim of_class(counts, answer).matched == matched
    and of_class(counts, answer).differed == differed
  claim of_class(counts, answer).is_mostly_against() == (differed > matched)
}
