// What one student is told about their reading.
import ./answer_key { AnswerKey }
import ./fit { Fit, Score }
import ./foot { Foot }
import ./grade { Grade }
import ./grid { Cell, Row }
import ./poem { Line, Poem }
import ./ranking { Candidate }
import ./reading { Reading }
import ./scansion { Heard, Scansion }
import ./typing_notes

pub const heading = "== Feedback on "

fn describe_score(score: Score) -> Text {
  var text = score.departures.with_noun("departure")
  if score.bar_conflicts > 0 {
    text.add(", {score.bar_conflicts.with_noun("difference")} in bars")
  }

  if score.variations > 0 {
    text.add(", {score.variations.with_noun("allowed variation")}")
  }

  text
}

fn describe_grade(total: Grade) -> Text {
  var text = "Against the key: {total.matched} of {total.judged()} matched"
  text.add(", {total.differed} differed, {total.unmarked} unmarked")
  if total.bar_differences > 0 {
    text.add(", {total.bar_differences.with_noun("difference")} in bars")
  }

  text
}

fn describe_ranking(ranked: [Candidate]) -> List<Text> {
  closest = ranked[0]
  var rows: List<Text> = ["Closest meter: {closest.name} ({describe_score(closest.score)})"]
  for other in ranked[1..] {
    if other.score != closest.score {
      rows.push("Next closest: {other.name} ({describe_score(other.score)})")
      break
    }

    rows.push("Just as close: {other.name}")
  }

  rows
}

// The student's row comes from their scansion, so nothing in the fit can change it.
fn draw(line: Line, scansion: Scansion, line_fit: Fit, key_row: Row?) -> List<Text> {
  var expected = List<Cell>()
  for each in line_fit.feet {
    for at in 0..each.heard.size {
      has_bar_before = at == 0 and not expected.is_empty()
      expected.push(Cell { text: each.expected(at)?.symbol else "+", has_bar_before })
    }
  }

  var rows: List<Row> = [
    Row { label: "you", cells: scansion.heard.map(Heard.cell) },
    Row { cells: line.syllables.map(syllable => Cell { text: syllable.text }) },
    Row { label: "meter", cells: expected },
  ]

  if key_row is some(row) { rows.push(row) }
  grid.format(rows)
}

fn key_notes(line: Line, heard: [Heard], answers: [Heard]) -> List<Text> {
  var notes = List<Text>()
  for at, answer in answers {
    sign = answer.sign else continue
    if heard[at].stress() is some(stress) and grade.judge(stress, sign) == :differed {
      notes.push("You heard {line.mention(at)} as {stress.name}, where the key is {sign.label}.")
    }
  }

  differences = grade.of_line(heard, answers).bar_differences
  if differences > 0 {
    notes.push("Your bars differ from the key's in {differences.with_noun("place")}.")
  }

  notes
}

// `start` is the index in the line of the foot's first syllable.
fn foot_notes(line: Line, number: Int, start: Size, each: Foot) -> List<Text> {
  if each.form.variation is some(name) { return ["Foot {number} is an allowed variation: {name}."] }
  if each.heard.is_empty() { return ["Foot {number} is missing."] }
  each.departures().map(departure => match departure {
    :clash(at, beat) => "You heard {line.mention(start + at)} as {beat.opposite().name}, where the meter is {beat.name}."
    :extra(at) => "The meter has no beat for {line.mention(start + at)}."
    :missing(beat) => "Foot {number} has no syllable for a {beat.name} beat."
  })
}

fn fit_notes(line: Line, scansion: Scansion, line_fit: Fit) -> List<Text> {
  var notes = List<Text>(), start: Size = 0
  for at, each in line_fit.feet {
    notes.append(foot_notes(line, at + 1, start, each))
    start += each.heard.size
  }

  conflicts = line_fit.score.bar_conflicts
  if conflicts > 0 {
    notes.push("Your bars differ from the meter's in {conflicts.with_noun("place")}.")
  }

  unmarked = scansion.heard.count(each => each.stress() is none)
  if unmarked > 0 {
    notes.push("You left {unmarked.with_noun("syllable")} unmarked.")
  }

  notes
}

fn notes_on_typing(line: Line, scansion: Scansion) -> List<Text> {
  scansion.moves.map(move => typing_notes.on_move(move, line))
    + scansion.uncounted().map(typing_notes.on_uncounted)
}

// Writes rising numbers as in "1, 3-5".
fn as_ranges(numbers: [Int]) -> Text {
  var text = ""
  for at, number in numbers {
    if numbers.get(at - 1) != number - 1 {
      text.add(if at == 0 { "{number}" } else { ", {number}" })
    } else if numbers.get(at + 1) != number + 1 {
      text.add("-{number}")
    }
  }

  text
}

// `ranked` has the closest meter first. Returns the rows to print.
pub fn write(
  name: Str,
  teacher_copy: Poem,
  student: Reading,
  ranked: [Candidate],
  key: AnswerKey? = none,
) -> List<Text> {
  require ranked.size > 0

  var details = List<Text>(), unmarked = List<Int>()
  for at, line in teacher_copy.lines {
    if not teacher_copy.set_lines.has(at) { continue }
    scansion = student.lines[at]
    var drawing = List<Text>(), notes = List<Text>()
    if ranked[0].fits[at] is some(line_fit) {
      drawing = draw(line, scansion, line_fit, key?.row(at))
      if key is some(answers) { notes = key_notes(line, scansion.heard, answers.lines[at]) }
      notes.append(fit_notes(line, scansion, line_fit))
    } else {
      unmarked.push(at + 1)
    }

    body = drawing + (notes + notes_on_typing(line, scansion)).map(note => "  - {note}")
    if not body.is_empty() { details.append(["", "Line {at + 1}"] + body) }
  }

  var rows: List<Text> = ["{heading}{name} =="]
  if key is some(answers) {
    rows.push(describe_grade(grade.of_reading(student, answers)))
  }

  if student.has_stresses() {
    rows.append(describe_ranking(ranked))
    if not unmarked.is_empty() {
      rows.push("Lines with no stresses marked: {as_ranges(unmarked)}")
    }
  } else {
    rows.push("No stresses were found, so there's no closest meter.")
  }

  rows + student.skipped.map(typing_notes.on_skipped_row) + details
}
