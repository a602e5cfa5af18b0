// Divides one line of a reading into the feet of a meter, as closely as it will go.
part proofs/fit

import ./foot { Foot }
import ./meters { Form, Forms }
import ./scansion { Heard }

// Lower is closer. Each field only matters when those above it are tied.
pub data Score {
  departures: Int = 0,
  bar_conflicts: Int = 0,  // Gaps that have a bar in the reading or in the fit, but not in both.
  miscounts: Int = 0,      // The departures that are extra syllables or missing beats.
  variations: Int = 0,
}

pub Score is Ordered

pub fn Score.plus(self, other: Score) -> Score {
  Score {
    departures: @departures + other.departures,
    bar_conflicts: @bar_conflicts + other.bar_conflicts,
    miscounts: @miscounts + other.miscounts,
    variations: @variations + other.variations,
  }
}

pub data Fit { feet: List<Foot>, score: Score }

// What a score ought to be. It has the same fields, but they're exact.
pub spec data Cost { departures: Int, bar_conflicts: Int, miscounts: Int, variations: Int }

pub spec fn Score.cost(self) -> Cost {
  Cost {
    departures: @departures,
    bar_conflicts: @bar_conflicts,
    miscounts: @miscounts,
    variations: @variations,
  }
}

pub spec fn Cost.is_at_most(self, other: Cost) -> Bool {
  if @departures != other.departures { return @departures < other.departures }
  if @bar_conflicts != other.bar_conflicts { return @bar_conflicts < other.bar_conflicts }
  if @miscounts != other.miscounts { return @miscounts < other.miscounts }
  @variations <= other.variations
}

// Whether the feet are a way to fit the line. Read in order, they hold exactly what the student
// heard. Each has a form that's allowed in its place, and a variation has no departures.
pub spec fn is_division(feet: [Foot], line: [Heard], pattern: [Forms]) -> Bool {
  feet.flat_map(each => each.heard) == line
    and feet.size == pattern.size
    and every at, each in feet {
      pattern[at].has(each.form) and (each.form.variation is none or each.departure_count() == 0)
    }
}

spec fn lacks_opening_bar(heard: [Heard]) -> Int {
  if heard.size > 0 and not heard[0].has_bar_before { 1 } else { 0 }
}

// A foot should have a bar before it, and none inside it.
spec fn misplaced_bars(heard: [Heard]) -> Int {
  if heard.size == 0 { return 0 }
  lacks_opening_bar(heard) + heard[1..].count(each => each.has_bar_before)
}

pub spec fn cost_of(feet: [Foot], line: [Heard]) -> Cost {
  // The line itself needs no bar before it.
  bar_conflicts = feet.sum(each => misplaced_bars(each.heard)) - lacks_opening_bar(line)
  Cost {
    departures: feet.sum(each => each.departure_count()),
    bar_conflicts: if line.any(each => each.has_bar_before) { bar_conflicts } else { 0 },
    miscounts: feet.sum(each => foot.miscount(each.heard, each.form.beats)),
    variations: feet.count(each => each.form.variation is not none),
  }
}

// The best way to end a foot at some syllable. Its score includes the feet before it.
data Ending { start: Size, form: Size, score: Score }

// `result[n]` is the number of bars in front of the first n syllables.
fn count_bars(heard: [Heard]) -> List<Int> {
  claim counts_bars(result, heard)

  var counts: List<Int> = [0]
  for at, each in heard {
    counts.push(counts[at] + if each.has_bar_before { 1 } else { 0 })
  }

  counts
}

// A student who typed no bars in a line has no conflicts in it.
fn bar_conflicts(bar_counts: [Int], start: Size, end: Size) -> Int {
  if start == end or bar_counts.last() == 0 { return 0 }
  inside = bar_counts[end] - bar_counts[start + 1]
  if start > 0 and bar_counts[start + 1] == bar_counts[start] { inside + 1 } else { inside }
}

// Returns none for a variation that the student didn't hear exactly, since only that is allowed.
fn score_foot(heard: [Heard], form: Form, bar_conflicts: Int) -> Score? {
  claim (result is not none) == can_take(heard, form)
  claim if result is some(score) { score.cost() == foot_cost(heard, form, bar_conflicts) }

  miscounts = (heard.size - form.beats.size).abs()
  departures = foot.best_gap(heard, form.beats).1 + miscounts
  if form.variation is none { return Score { departures, bar_conflicts, miscounts } }
  if departures == 0 { Score { bar_conflicts, variations: 1 } } else { none }
}

// `scores_before[start]` is the best score for the feet before this one, if it starts there.
fn best_ending(
  heard: [Heard],
  bar_counts: [Int],
  forms: Forms,
  scores_before: [Score],
  regular_start: Int,
  end: Size,
) -> Ending {
  proved require counts_bars(bar_counts, heard) and end <= heard.size
  claim is_best(result, heard, forms, scores_before, end)

  var best: Ending? = none
  for start, before in scores_before.first_items(end + 1) {
    invariant every earlier in 0..start {
      every form in forms { is_no_worse(best, heard, form, scores_before, earlier, end) }
    }

    conflicts = bar_conflicts(bar_counts, start, end)
    prove conflicts == conflicts_between(heard, start, end)

    for index, form in forms {
      invariant if best is some(found) { is_earned(found, heard, forms, scores_before, end) }
      invariant every earlier in 0..start {
        every other in forms { is_no_worse(best, heard, other, scores_before, earlier, end) }
      }

      score = score_foot(heard[start..end], form, conflicts) else continue
      ending = Ending { start, form: index, score: before.plus(score) }
      if best is some(rival) and not ending.is_better(rival, regular_start) { continue }
      best = ending
    }
  }

  best else panic("the meter's own form fits any syllables")
}

// `result[foot][end]` is the best way to fit the first `end` syllables to the feet up to that one.
fn best_endings(heard: [Heard], pattern: [Forms]) -> List<List<Ending>> {
  claim is_table(result, heard, pattern)

  bar_counts = count_bars(heard)
  var rows = List<List<Ending>>(), regular_start = 0
  var scores_before: List<Score> = [Score {}]  // The first foot can only start at 0.
  for at, forms in pattern {
    invariant rows.size == at and scores_before == scores_above(rows, at)

    row = List.filled_by(
      heard.size + 1,
      end => best_ending(heard, bar_counts, forms, scores_before, regular_start, end),
    )
    scores_before = row.map(ending => ending.score)
    regular_start += forms[0].beats.size
    rows.push(row)
  }

  rows
}

// A tie goes to the start nearest the regular one, so that a line stays regular as long as it can.
fn Ending.is_better(self, rival: Ending, regular_start: Int) -> Bool {
  claim if result {
    @score.cost().is_at_most(rival.score.cost())
  } else {
    rival.score.cost().is_at_most(@score.cost())
  }

  (@score, (@start - regular_start).abs()) < (rival.score, (rival.start - regular_start).abs())
}

pub fn fit_line(heard: [Heard], pattern: [Forms]) -> Fit {
  require pattern.size > 0

  // Read in order, the feet hold exactly what the student heard.
  claim result.feet.flat_map(each => each.heard) == heard

  // Each foot has a form that the meter allows in its place.
  claim result.feet.size == pattern.size
  claim every at, each in result.feet { pattern[at].has(each.form) }

  // A variation never hides a departure, and the score is the one that these feet earn.
  claim every each in result.feet { each.form.variation is none or each.departure_count() == 0 }
  claim result.score.cost() == cost_of(result.feet, heard)

  // No other way to divide the line is closer.
  claim every other: List<Foot> {
    if is_division(other, heard, pattern) { result.score.cost().is_at_most(cost_of(other, heard)) }
  }

  endings = best_endings(heard, pattern)
  prove every other: List<Foot> {
    if is_division(other, heard, pattern) {
      endings[pattern.size - 1][heard.size].score.cost().is_at_most(cost_of(other, heard))
    }
  } by {
    table_is_best(endings, heard, pattern, other, heard.size)
  }

  var feet = List<Foot>(), end = heard.size
  for at, forms in reverse pattern {
    invariant end <= heard.size and feet.flat_map(each => each.heard) == heard[end..]
    invariant end < scores_above(endings, at).size
    invariant every each in feet { each.form.variation is none or each.departure_count() == 0 }
    invariant endings[pattern.size - 1][heard.size].score.cost()
      == scores_above(endings, at)[end].cost().plus(cost_between(feet, heard, end, heard.size))

    ending = endings[at][end]
    prove is_best(ending, heard, forms, scores_above(endings, at), end)
    form = forms[ending.form]
    syllables = heard[ending.start..end]
    spec later = feet
    feet.insert(0, Foot { heard: syllables, form, gap_at: foot.best_gap(syllables, form.beats).0 })
    prove feet == [feet[0]] + later
    proof costs_add([feet[0]], later, heard, ending.start, end, heard.size)
    proof one_foot(feet[0], heard, ending.start, end)
    end = ending.start
  }

  Fit { feet, score: endings[pattern.size - 1][heard.size].score }
}
