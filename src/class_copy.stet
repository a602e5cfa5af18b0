// The poem as the whole class heard it. It names nobody, so that it can be handed round.
import ./answer_key { AnswerKey }
import ./beats { Beat }
import ./grade
import ./grid { Cell, Row }
import ./poem { Line, Poem }
import ./reading { Reading }
import ./tally { Tally }

pub const heading = "== Class copy of "

fn symbol_for(counts: Tally) -> Str {
  if counts.is_disputed() { return "?" }
  if counts.strong > 0 { return Beat.strong.symbol }
  if counts.weak > 0 { Beat.weak.symbol } else { "." }
}

fn draw(line: Line, tallies: [Tally], key_row: Row?) -> List<Text> {
  verse = List.filled_by(tallies.size, at => {
    text = line.syllables[at].text
    Cell { text: if tallies[at].is_disputed() { "[{text}]" } else { text } }
  })

  var rows: List<Row> = [
    Row { label: "class", cells: tallies.map(each => Cell { text: symbol_for(each) }) },
    Row { cells: verse },
    Row { label: "strong", cells: tallies.map(each => Cell { text: "{each.strong}" }) },
    Row { label: "weak", cells: tallies.map(each => Cell { text: "{each.weak}" }) },
    Row { label: "unmarked", cells: tallies.map(each => Cell { text: "{each.unmarked}" }) },
  ]

  if key_row is some(row) { rows.push(row) }
  grid.format(rows)
}

// A syllable that's listed above the poem, for the sake of this many readings.
data Listed { line: Size, syllable: Size, counts: Tally, weight: Int }

fn Listed.describe(self, teacher_copy: Poem) -> Text {
  syllable = teacher_copy.lines[@line].mention(@syllable)
  "  Line {@line + 1}, {syllable}: {@counts.strong} strong, {@counts.weak} weak"
}

// The weightiest come first, and a tie keeps the poem's order.
fn describe_list(teacher_copy: Poem, listed: [Listed], title: Str, if_empty: Str) -> List<Text> {
  if listed.is_empty() { return [if_empty] }
  var rows: List<Text> = [title]
  for each in listed.sorted_by(each => -each.weight) { rows.push(each.describe(teacher_copy)) }
  rows
}

// Returns the rows to print.
pub fn write(teacher_copy: Poem, readings: [Reading], key: AnswerKey? = none) -> List<Text> {
  var details = List<Text>(), disputes = List<Listed>(), misheard = List<Listed>()
  for at, line in teacher_copy.lines {
    if not teacher_copy.set_lines.has(at) { continue }
    tallies = List.filled_by(line.syllables.size, syllable => tally.count(readings, at, syllable))
    details.append(["", "Line {at + 1}"] + draw(line, tallies, key?.row(at)))
    for syllable, counts in tallies {
      // The more readers there are on the smaller side, the more there is to discuss.
      if counts.is_disputed() {
        disputes.push(Listed {
          line: at,
          syllable,
          counts,
          weight: min(counts.strong, counts.weak),
        })
      }

      if key is some(answers) and answers.lines[at][syllable].sign is some(answer) {
        class = grade.of_class(counts, answer)
        if class.is_mostly_against() {
          misheard.push(Listed { line: at, syllable, counts, weight: class.differed })
        }
      }
    }
  }

  var rows: List<Text> = ["{heading}{readings.size.with_noun("reading")} =="]
  incomplete = readings.count(student => student.has_uncounted_marks())
  if incomplete > 0 {
    rows.push(
      "Some marks in {incomplete.with_noun("reading")} weren't counted. The feedback says why."
    )
  }

  rows.append(
    describe_list(
      teacher_copy,
      disputes,
      title: "{disputes.size.with_noun("disputed syllable")}, most disputed first:",
      if_empty: "No syllable is disputed.",
    )
  )

  if key is not none {
    rows.append(
      describe_list(
        teacher_copy,
        misheard,
        title: "{misheard.size.with_noun("syllable")} mostly heard against the key:",
        if_empty: "No syllable was mostly heard against the key.",
      )
    )
  }

  rows + details
}
