// The poem as the whole class heard it. It names nobody, so that it can be handed round.
import ./answer_key { AnswerKey }
import ./beats { Beat }
import ./grade
import ./grid { Cell, Row }
import ./poem { Line, Poem }
import ./reading { Reading }
import ./tally { Tally }

pub const heading = "== Class copy of "

fn symbol_for(counts: Tally) -> Str {
  if counts.is_disputed() { return "?" }
  if counts.strong > 0 { return Beat.strong.symbol }
  if counts.weak > 0 { Beat.weak.symbol } else { "." }
}

fn draw(line: Line, tallies: [Tally], key_row: Row?) -> List<Text> {
  verse = List.filled_by(tallies.size, at => {
    text = line.syllables[at].text
    Cell { text: if tallies[at].is_disputed() { "[{text}]" } else { text } }
  })

  var rows: List<Row> = [
    Row { label: "class", cells: tallies.map(each => Cell { text: symbol_for(each) }) },
    Row { cells: verse },
    Row { label: "strong", cells: tallies.map(each => Cell { text: "{each.strong}" }) },
    Row { label: "weak", cells: tallies.map(each => Cell { text: "{each.weak}" }) },
    Row { label: "unmarked", cells: tallies.map(each => Cell { text: "{each.unmarked}" }) },
  ]

  if key_row is some(row) { rows.push(row) }
  grid.format(rows)
}

// A syllable that's listed above the poem.
data Listed { line: Size, syllable: Size, counts: Tally }

fn Listed.describe(self, teacher_copy: Poem) -> Text {
  syllable = teacher_copy.lines[@line].mention(@syllable)
  "  Line {@line + 1}, {syllable}: {@counts.strong} strong, {@counts.weak} weak"
}

// The more readers there are on the smaller side, the more there is to discuss.
fn describe_disputes(teacher_copy: Poem, disputes: [Listed]) -> List<Text> {
  if disputes.is_empty() { return ["No syllable is disputed."] }
  var rows: List<Text> = ["{disputes.size.with_noun("disputed syllable")}, most disputed first:"]
  for dispute in disputes.sorted_by(each => -min(each.counts.strong, each.counts.weak)) {
    rows.push(dispute.describe(teacher_copy))
  }

  rows
}

// `misheard` is in the poem's order, and has the number of readings that differed at each syllable.
fn describe_misheard(teacher_copy: Poem, misheard: [(Listed, Int)]) -> List<Text> {
  if misheard.is_empty() { return ["No syllable was mostly heard against the key."] }
  var rows: List<Text> = ["{misheard.size.with_noun("syllable")} mostly heard against the key:"]
  for (listed, _) in misheard.sorted_by(((_, differed)) => -differed) {
    rows.push(listed.describe(teacher_copy))
  }

  rows
}

// Returns the rows to print.
pub fn write(teacher_copy: Poem, readings: [Reading], key: AnswerKey? = none) -> List<Text> {
  var details = List<Text>(), disputes = List<Listed>(), misheard = List<(Listed, Int)>()
  for at, line in teacher_copy.lines {
    if not teacher_copy.set_lines.has(at) { continue }
    tallies = List.filled_by(line.syllables.size, syllable => tally.count(readings, at, syllable))
    details.append(["", "Line {at + 1}"] + draw(line, tallies, key?.row(at)))
    for syllable, counts in tallies {
      listed = Listed { line: at, syllable, counts }
      if counts.is_disputed() { disputes.push(listed) }
      if key is some(answers) and answers.lines[at][syllable].sign is some(answer) {
        class = grade.of_class(counts, answer)
        if class.is_mostly_against() { misheard.push((listed, class.differed)) }
      }
    }
  }

  var rows: List<Text> = ["{heading}{readings.size.with_noun("reading")} =="]
  incomplete = readings.count(student => student.has_uncounted_marks())
  if incomplete > 0 {
    rows.push(
      "Some marks in {incomplete.with_noun("reading")} weren't counted. The feedback says why."
    )
  }

  rows.append(describe_disputes(teacher_copy, disputes))
  if key is not none { rows.append(describe_misheard(teacher_copy, misheard)) }
  rows + details
}
