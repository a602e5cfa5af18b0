// What one student is told about their reading.
import ./answer_key { AnswerKey }
import ./fit { Fit, Score }
import ./foot { Foot }
import ./grade { Grade }
import ./grid { Cell, Row }
import ./poem { Line, Poem }
import ./ranking { Candidate }
import ./reading { Reading }
import ./scansion { Heard, Mark, Scansion }
import ./skipped_row { SkippedRow }

pub const heading = "== Feedback on "

fn describe_score(score: Score) -> Text {
  var text = score.departures.with_noun("departure")
  if score.bar_conflicts > 0 {
    text.add(", {score.bar_conflicts.with_noun("difference")} in bars")
  }

  if score.variations > 0 {
    text.add(", {score.variations.with_noun("allowed variation")}")
  }

  text
}

fn describe_grade(total: Grade) -> Text {
  var text = "Against the key: {total.matched} of {total.judged()} matched"
  text.add(", {total.differed} differed, {total.unmarked} unmarked")
  if total.bar_differences > 0 {
    text.add(", {total.bar_differences.with_noun("difference")} in bars")
  }

  text
}

fn describe_ranking(ranked: [Candidate]) -> List<Text> {
  closest = ranked[0]
  var rows: List<Text> = ["Closest meter: {closest.name} ({describe_score(closest.score)})"]
  for other in ranked[1..] {
    if other.score != closest.score {
      rows.push("Next closest: {other.name} ({describe_score(other.score)})")
      break
    }

    rows.push("Just as close: {other.name}")
  }

  rows
}

fn describe_skipped(skipped: SkippedRow) -> Text {
  reason = match skipped.reason {
    :no_verse_below => "there's no verse right below them."
    :below_line => "they seem to be below their line. Type them above it."
    :already_marked => "you had already marked that line."
    :unreadable_marks => "most of that row isn't marks. Type / for strong and x for weak."
    :not_in_poem(text) => "\"{text}\" isn't a line of the poem."
    :not_set(line) => "they went to line {line + 1}, which wasn't set."
  }

  "The marks in row {skipped.row_number} of your file weren't counted: {reason}"
}

// The student's row comes from their scansion, so nothing in the fit can change it.
fn draw(line: Line, scansion: Scansion, line_fit: Fit, key_row: Row?) -> List<Text> {
  var expected = List<Cell>()
  for each in line_fit.feet {
    for at in 0..each.heard.size {
      has_bar_before = at == 0 and not expected.is_empty()
      expected.push(Cell { text: each.expected(at)?.symbol else "+", has_bar_before })
    }
  }

  var rows: List<Row> = [
    Row { label: "you", cells: scansion.heard.map(Heard.cell) },
    Row { cells: line.syllables.map(syllable => Cell { text: syllable.text }) },
    Row { label: "meter", cells: expected },
  ]

  if key_row is some(row) { rows.push(row) }
  grid.format(rows)
}

fn key_notes(line: Line, heard: [Heard], answers: [Heard]) -> List<Text> {
  var notes = List<Text>()
  for at, answer in answers {
    sign = answer.sign else continue
    if heard[at].stress() is some(stress) and grade.judge(stress, sign) == :differed {
      notes.push("You heard {line.mention(at)} as {stress.name}, where the key is {sign.label}.")
    }
  }

  differences = grade.of_line(heard, answers).bar_differences
  if differences > 0 {
    notes.push("Your bars differ from the key's in {differences.with_noun("place")}.")
  }

  notes
}

// `start` is the index in the line of the foot's first syllable.
fn foot_notes(line: Line, number: Int, start: Size, each: Foot) -> List<Text> {
  if each.form.variation is some(name) { return ["Foot {number} is an allowed variation: {name}."] }
  if each.heard.is_empty() { return ["Foot {number} is missing."] }
  each.departures().map(departure => match departure {
    :clash(at, beat) => "You heard {line.mention(start + at)} as {beat.opposite().name}, where the meter is {beat.name}."
    :extra(at) => "The meter has no beat for {line.mention(start + at)}."
    :missing(beat) => "Foot {number} has no syllable for a {beat.name} beat."
  })
}

fn fit_notes(line: Line, scansion: Scansion, line_fit: Fit) -> List<Text> {
  var notes = List<Text>(), start: Size = 0
  for at, each in line_fit.feet {
    notes.append(foot_notes(line, at + 1, start, each))
    start += each.heard.size
  }

  conflicts = line_fit.score.bar_conflicts
  if conflicts > 0 {
    notes.push("Your bars differ from the meter's in {conflicts.with_noun("place")}.")
  }

  unmarked = scansion.heard.count(each => each.stress() is none)
  if unmarked > 0 {
    notes.push("You left {unmarked.with_noun("syllable")} unmarked.")
  }

  notes
}

fn describe_mark(mark: Mark) -> Text { "The {mark.sign.label} mark in column {mark.column + 1}" }

fn uncounted_notes(scansion: Scansion) -> List<Text> {
  strays = scansion.strays.map(
    mark => "{describe_mark(mark)} wasn't counted: it has no free syllable in reach."
  )
  unknown = scansion.unknown.map(
    column => "The character in column {column + 1} isn't a mark, and wasn't counted."
  )
  var notes = strays + unknown
  if scansion.remark_column is some(column) {
    notes.push("Your remark from column {column + 1} on wasn't read for marks.")
  }

  if scansion.has_added_slashes {
    notes.push("Slashes inside a line aren't marks or bars, and weren't counted.")
  }

  notes
}

fn typing_notes(line: Line, scansion: Scansion) -> List<Text> {
  moves = scansion.moves.map(
    move => "{describe_mark(move.mark)} was moved to {line.mention(move.syllable)}."
  )
  moves + uncounted_notes(scansion)
}

// Tells the teacher of the first mistake in the key, in the words that a student would get.
pub fn describe_refusal(refusal: answer_key.Refusal, teacher_copy: Poem) -> Text {
  :uncounted_marks(typed) = refusal else {
    is_all_set = teacher_copy.set_lines.count() == teacher_copy.lines.size
    return if is_all_set {
      "the key marks no syllable"
    } else {
      "the key marks no syllable in the set lines"
    }
  }

  var notes = typed.skipped.map(describe_skipped)
  for at, scansion in typed.lines {
    notes.append(uncounted_notes(scansion).map(note => "Line {at + 1} of the poem: {note}"))
  }

  "some of the key can't be counted. {notes[0]}"
}

// Writes rising numbers as in "1, 3-5".
fn as_ranges(numbers: [Int]) -> Text {
  var text = ""
  for at, number in numbers {
    if numbers.get(at - 1) != number - 1 {
      text.add(if at == 0 { "{number}" } else { ", {number}" })
    } else if numbers.get(at + 1) != number + 1 {
      text.add("-{number}")
    }
  }

  text
}

// `ranked` has the closest meter first. Returns the rows to print.
pub fn write(
  name: Str,
  teacher_copy: Poem,
  student: Reading,
  ranked: [Candidate],
  key: AnswerKey? = none,
) -> List<Text> {
  require ranked.size > 0

  var details = List<Text>(), unmarked = List<Int>()
  for at, line in teacher_copy.lines {
    if not teacher_copy.set_lines.has(at) { continue }
    scansion = student.lines[at]
    var drawing = List<Text>(), notes = List<Text>()
    if ranked[0].fits[at] is some(line_fit) {
      drawing = draw(line, scansion, line_fit, key?.row(at))
      if key is some(answers) { notes = key_notes(line, scansion.heard, answers.lines[at]) }
      notes.append(fit_notes(line, scansion, line_fit))
    } else {
      unmarked.push(at + 1)
    }

    body = drawing + (notes + typing_notes(line, scansion)).map(note => "  - {note}")
    if not body.is_empty() { details.append(["", "Line {at + 1}"] + body) }
  }

  var rows: List<Text> = ["{heading}{name} =="]
  if key is some(answers) {
    rows.push(describe_grade(grade.of_reading(student, answers)))
  }

  if unmarked.size == teacher_copy.set_lines.count() {
    rows.push("No stresses were found, so there's no closest meter.")
  } else {
    rows.append(describe_ranking(ranked))
    if not unmarked.is_empty() {
      rows.push("Lines with no stresses marked: {as_ranges(unmarked)}")
    }
  }

  rows + student.skipped.map(describe_skipped) + details
}
