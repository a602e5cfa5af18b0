// Why the table of endings gives a line its true score, and the best one.
part of fit

spec fn Cost.plus(self, other: Cost) -> Cost {
  Cost {
    departures: @departures + other.departures,
    bar_conflicts: @bar_conflicts + other.bar_conflicts,
    miscounts: @miscounts + other.miscounts,
    variations: @variations + other.variations,
  }
}

spec fn counts_bars(counts: [Int], line: [Heard]) -> Bool {
  counts.size == line.size + 1
    and every n in 0..=line.size { counts[n] == line[..n].count(each => each.has_bar_before) }
}

// Takes the misplaced bars of the feet from `start` to `end`, and returns those that count.
spec fn as_conflicts(misplaced: Int, line: [Heard], start: Int, end: Int) -> Int {
  if not line.any(each => each.has_bar_before) { return 0 }
  if start == 0 and end > 0 { misplaced - lacks_opening_bar(line) } else { misplaced }
}

spec fn conflicts_between(line: [Heard], start: Int, end: Int) -> Int {
  if not 0 <= start <= end <= line.size { return 0 }
  as_conflicts(misplaced_bars(line[start..end]), line, start, end)
}

spec fn can_take(heard: [Heard], form: Form) -> Bool {
  form.variation is none
    or foot.fewest_clashes(heard, form.beats) + foot.miscount(heard, form.beats) == 0
}

spec fn foot_cost(heard: [Heard], form: Form, bar_conflicts: Int) -> Cost {
  miscounts = foot.miscount(heard, form.beats)
  Cost {
    departures: foot.fewest_clashes(heard, form.beats) + miscounts,
    bar_conflicts,
    miscounts,
    variations: if form.variation is none { 0 } else { 1 },
  }
}

// The cost of the line up to `end`, if its last foot has this form and starts at `start`.
spec fn cost_through(line: [Heard], form: Form, before: [Score], start: Int, end: Int) -> Cost? {
  if not (0 <= start <= end <= line.size and start < before.size) { return none }
  if not can_take(line[start..end], form) { return none }
  before[start].cost().plus(foot_cost(line[start..end], form, conflicts_between(line, start, end)))
}

spec fn is_earned(ending: Ending, line: [Heard], forms: [Form], before: [Score], end: Int) -> Bool {
  ending.form < forms.size
    and cost_through(line, forms[ending.form], before, ending.start, end) == ending.score.cost()
}

spec fn is_no_worse(
  best: Ending?,
  line: [Heard],
  form: Form,
  before: [Score],
  start: Int,
  end: Int,
) -> Bool {
  if cost_through(line, form, before, start, end) is some(cost) {
    best is some(ending) and ending.score.cost().is_at_most(cost)
  }
}

spec fn is_best(ending: Ending, line: [Heard], forms: [Form], before: [Score], end: Int) -> Bool {
  is_earned(ending, line, forms, before, end) and every start in 0..=end {
    every form in forms { is_no_worse(ending, line, form, before, start, end) }
  }
}

spec fn scores_above(rows: [List<Ending>], at: Int) -> [Score] {
  if rows.get(at - 1) is some(row) { row.map(ending => ending.score) } else { [Score {}] }
}

spec fn is_row(row: [Ending], line: [Heard], forms: [Form], before: [Score]) -> Bool {
  row.size == line.size + 1
    and every end, ending in row { is_best(ending, line, forms, before, end) }
}

spec fn is_table(rows: [List<Ending>], line: [Heard], pattern: [Forms]) -> Bool {
  rows.size == pattern.size
    and every at, row in rows { is_row(row, line, pattern[at], scores_above(rows, at)) }
}

// The cost of the feet that hold the line's syllables from `start` to `end`.
spec fn cost_between(feet: [Foot], line: [Heard], start: Int, end: Int) -> Cost {
  misplaced = feet.sum(each => misplaced_bars(each.heard))
  Cost { ..cost_of(feet, line), bar_conflicts: as_conflicts(misplaced, line, start, end) }
}

proof fn costs_add(left: [Foot], right: [Foot], line: [Heard], start: Int, middle: Int, end: Int) {
  require 0 <= start <= middle <= end
  claim cost_between(left + right, line, start, end)
    == cost_between(left, line, start, middle).plus(cost_between(right, line, middle, end))
}

proof fn one_foot(only: Foot, line: [Heard], start: Int, end: Int) {
  require 0 <= start <= end <= line.size and only.heard == line[start..end]
  claim cost_between([only], line, start, end) == Cost {
    ..foot_cost(only.heard, only.form, conflicts_between(line, start, end)),
    departures: only.departure_count(),
  }
}

// By induction on the feet: whatever the last one is, the table tried it after a start as good.
proof fn table_is_best(
  rows: [List<Ending>],
  line: [Heard],
  pattern: [Forms],
  feet: [Foot],
  end: Int,
) {
  require is_table(rows, line, pattern) and 0 <= end <= line.size and feet.size <= pattern.size
  require is_division(feet, line[..end], pattern[..feet.size])
  claim end < scores_above(rows, feet.size).size
  claim scores_above(rows, feet.size)[end].cost().is_at_most(cost_between(feet, line, 0, end))
  decreases feet.size

  if feet.last() is some(last) {
    at = feet.size - 1
    start = end - last.heard.size
    table_is_best(rows, line, pattern, feet[..at], start)

    // The line's cost is that of the earlier feet plus that of the last.
    costs_add(feet[..at], [last], line, 0, start, end)
    prove foot.fewest_clashes(last.heard, last.form.beats)
      <= foot.clash_count(last.heard, last.form.beats, last.gap_at)
    prove is_best(rows[at][end], line, pattern[at], scores_above(rows, at), end)
    prove is_no_worse(rows[at][end], line, last.form, scores_above(rows, at), start, end)
  }
}
