// Divides one line of a reading into the feet of a meter, as closely as it will go.
import ./foot { Foot }
import ./meters { Form, Forms }
import ./scansion { Heard }

// Lower is closer. Each field only matters when those above it are tied.
pub data Score {
  departures: Int = 0,
  bar_conflicts: Int = 0,  // Gaps that have a bar in the reading or in the fit, but not in both.
  miscounts: Int = 0,      // The departures that are extra syllables or missing beats.
  variations: Int = 0,
}

pub Score is Ordered

pub fn Score.plus(self, other: Score) -> Score {
  Score {
    departures: @departures + other.departures,
    bar_conflicts: @bar_conflicts + other.bar_conflicts,
    miscounts: @miscounts + other.miscounts,
    variations: @variations + other.variations,
  }
}

pub data Fit { feet: List<Foot>, score: Score }

// The best way to end a foot at some syllable. Its score includes the feet before it.
data Ending { start: Size, form: Size, score: Score }

// `result[n]` is the number of bars in front of the first n syllables.
fn count_bars(heard: [Heard]) -> List<Int> {
  var counts: List<Int> = [0]
  for at, each in heard {
    counts.push(counts[at] + if each.has_bar_before { 1 } else { 0 })
  }

  counts
}

// A student who typed no bars in a line has no conflicts in it.
fn bar_conflicts(bar_counts: [Int], start: Size, end: Size) -> Int {
  if start == end or bar_counts.last() == 0 { return 0 }
  inside = bar_counts[end] - bar_counts[start + 1]
  if start > 0 and bar_counts[start + 1] == bar_counts[start] { inside + 1 } else { inside }
}

// Returns none for a variation that the student didn't hear exactly, since only that is allowed.
fn score_foot(heard: [Heard], form: Form, bar_conflicts: Int) -> Score? {
  miscounts = (heard.size - form.beats.size).abs()
  departures = foot.best_gap(heard, form.beats).1 + miscounts
  if form.variation is none { return Score { departures, bar_conflicts, miscounts } }
  if departures == 0 { Score { bar_conflicts, variations: 1 } } else { none }
}

// `result[foot][end]` is the best way to fit the first `end` syllables to the feet up to that one.
fn best_endings(heard: [Heard], pattern: [Forms]) -> List<List<Ending>> {
  bar_counts = count_bars(heard)
  var rows = List<List<Ending>>(), regular_start = 0
  var scores_before: List<Score> = [Score {}]  // The first foot can only start at 0.
  for forms in pattern {
    row = List.filled_by(heard.size + 1, end => {
      var best: Ending? = none
      for start, before in scores_before.first_items(end + 1) {
        conflicts = bar_conflicts(bar_counts, start, end)
        for index, form in forms {
          score = score_foot(heard[start..end], form, conflicts) else continue
          ending = Ending { start, form: index, score: before.plus(score) }
          if best is some(rival) and not ending.is_better(rival, regular_start) { continue }
          best = ending
        }
      }

      best else panic("the meter's own form fits any syllables")
    })

    scores_before = row.map(ending => ending.score)
    regular_start += forms[0].beats.size
    rows.push(row)
  }

  rows
}

// A tie goes to the start nearest the regular one, so that a line stays regular as long as it can.
fn Ending.is_better(self, rival: Ending, regular_start: Int) -> Bool {
  (@score, (@start - regular_start).abs()) < (rival.score, (rival.start - regular_start).abs())
}

pub fn fit_line(heard: [Heard], pattern: [Forms]) -> Fit {
  require pattern.size > 0

  // Read in order, the feet hold exactly what the student heard.
  claim result.feet.flat_map(each => each.heard) == heard

  // Each foot has a form that the meter allows in its place.
  claim result.feet.size == pattern.size
  claim every at, each in result.feet { pattern[at].has(each.form) }

  endings = best_endings(heard, pattern)
  var feet = List<Foot>(), end = heard.size
  for at, forms in reverse pattern {
    invariant end <= heard.size and feet.flat_map(each => each.heard) == heard[end..]

    ending = endings[at][end]
    start = if at == 0 { 0 } else { ending.start }  // The first foot starts the line.
    form = forms[ending.form]
    syllables = heard[start..end]
    feet.insert(0, Foot { heard: syllables, form, gap_at: foot.best_gap(syllables, form.beats).0 })
    end = start
  }

  Fit { feet, score: endings[pattern.size - 1][heard.size].score }
}
