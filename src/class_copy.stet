// The poem as the whole class heard it. It names nobody, so that it can be handed round.
import ./beats { Beat }
import ./grid { Cell, Row }
import ./poem { Line, Poem }
import ./reading { Reading }
import ./tally { Tally }

pub const heading = "== Class copy of "

fn symbol_for(counts: Tally) -> Str {
  if counts.is_disputed() { return "?" }
  if counts.strong > 0 { return Beat.strong.symbol }
  if counts.weak > 0 { Beat.weak.symbol } else { "." }
}

fn draw(line: Line, tallies: [Tally]) -> List<Text> {
  verse = List.filled_by(tallies.size, at => {
    text = line.syllables[at].text
    Cell { text: if tallies[at].is_disputed() { "[{text}]" } else { text } }
  })

  grid.format([
    Row { label: "class", cells: tallies.map(each => Cell { text: symbol_for(each) }) },
    Row { cells: verse },
    Row { label: "strong", cells: tallies.map(each => Cell { text: "{each.strong}" }) },
    Row { label: "weak", cells: tallies.map(each => Cell { text: "{each.weak}" }) },
    Row { label: "unmarked", cells: tallies.map(each => Cell { text: "{each.unmarked}" }) },
  ])
}

data Dispute { line: Size, syllable: Size, counts: Tally }

// The more readers there are on the smaller side, the more there is to discuss.
fn describe_disputes(teacher_copy: Poem, disputes: [Dispute]) -> List<Text> {
  if disputes.is_empty() { return ["No syllable is disputed."] }
  var rows: List<Text> = ["{disputes.size.with_noun("disputed syllable")}, most disputed first:"]
  for dispute in disputes.sorted_by(each => -min(each.counts.strong, each.counts.weak)) {
    syllable = teacher_copy.lines[dispute.line].mention(dispute.syllable)
    rows.push(
      "  Line {dispute.line + 1}, {syllable}: {dispute.counts.strong} strong, {dispute.counts.weak} weak"
    )
  }

  rows
}

// Returns the rows to print.
pub fn write(teacher_copy: Poem, readings: [Reading]) -> List<Text> {
  var details = List<Text>(), disputes = List<Dispute>()
  for at, line in teacher_copy.lines {
    tallies = List.filled_by(line.syllables.size, syllable => tally.count(readings, at, syllable))
    details.append(["", "Line {at + 1}"] + draw(line, tallies))
    for syllable, counts in tallies {
      if counts.is_disputed() { disputes.push(Dispute { line: at, syllable, counts }) }
    }
  }

  var rows: List<Text> = ["{heading}{readings.size.with_noun("reading")} =="]
  incomplete = readings.count(student => student.has_uncounted_marks())
  if incomplete > 0 {
    rows.push(
      "Some marks in {incomplete.with_noun("reading")} weren't counted. The feedback says why."
    )
  }

  rows + describe_disputes(teacher_copy, disputes) + details
}
