// Decides which line of the poem each line in a student's file is. A refrain could be any of its
// copies, so it's judged by the lines on both sides of it, and then by which lines were set.
import ./line_range { LineRange }

// The lines of the poem that one of the student's lines could be, in rising order.
pub type Choices = List<Size> where it.size > 0

fn are_all_set(choices: Choices, set_lines: LineRange) -> Bool {
  set_lines.has(choices[0]) and set_lines.has(choices[choices.size - 1])
}

fn step_cost(from: Size, to: Size, skip_cost: Int, return_cost: Int) -> Int {
  if to <= from { return_cost } else if to == from + 1 { 0 } else { skip_cost }
}

// Returns the least cost from each choice onward, given those from each choice for the next line.
fn costs_before(
  choices: Choices,
  next: Choices,
  next_costs: [Int],
  skip_cost: Int,
  return_cost: Int,
) -> List<Int> {
  var costs = List.filled(choices.size, 0)

  // `detour` is the least cost of going back, or of skipping to one of `next[skipped_to..]`.
  var detour = (next_costs.min() else panic("every line has a choice")) + return_cost
  var skipped_to = next.size
  for at, line in reverse choices {
    while skipped_to > 0 and next[skipped_to - 1] > line + 1 {
      skipped_to -= 1
      detour = min(detour, next_costs[skipped_to] + skip_cost)
    }

    can_go_on = next.get(skipped_to - 1) == line + 1
    costs[at] = if can_go_on { min(detour, next_costs[skipped_to - 1]) } else { detour }
  }

  costs
}

// Returns a line of the poem for each of the student's, so that they go back in the poem as seldom
// as possible, then skip ahead as seldom as possible, and then have the most set lines. A tie goes
// to the earlier lines. Two may get the same line. If the first may be a title, going back from it
// only counts as a skip.
pub fn place(typed: [Choices], may_have_title: Bool, set_lines: LineRange) -> List<Size> {
  claim result.size == typed.size
  claim every at, line in result { typed[at].has(line) }

  // A line that isn't set costs 1. One skip costs more than all of those, and going back once costs
  // more than all the rest together.
  skip_cost = 1 + typed.count(choices => not are_all_set(choices, set_lines))
  return_costs = List.filled_by(typed.size, at => if at == 0 and may_have_title {
    skip_cost
  } else {
    typed.size * skip_cost
  })

  // `costs[at][choice]` is the least cost of that choice and the rest of the file after it.
  var costs = List.filled(typed.size, List<Int>())
  for at, choices in reverse typed {
    costs[at] = if typed.get(at + 1) is some(next) {
      costs_before(choices, next, costs[at + 1], skip_cost, return_costs[at])
    } else {
      List.filled(choices.size, 0)
    }

    if are_all_set(choices, set_lines) { continue }
    for choice, line in choices {
      if not set_lines.has(line) { costs[at][choice] += 1 }
    }
  }

  var lines = List<Size>()
  for at, choices in typed {
    totals = List.filled_by(choices.size, choice => {
      step =
        lines.last().map(from => step_cost(from, choices[choice], skip_cost, return_costs[at - 1]))
      (step else 0) + costs[at][choice]
    })

    lines.push(choices[totals.find_min_by(total => total) else panic("every line has a choice")])
  }

  lines
}

// Whether the student's lines can all be among these, in order.
pub fn can_be_in_order(typed: [Choices], lines: LineRange) -> Bool {
  var earliest: Int = lines.first
  for choices in typed {
    line = choices.first_where(line => earliest <= line <= lines.last) else return false
    earliest = line + 1
  }

  true
}

// If the student's lines can all be set lines, in order, drops their other choices. Any one line
// may come before them as a title.
pub fn prefer_set_lines(edit typed: [Choices], may_have_title: Bool, set_lines: LineRange) {
  start = if may_have_title { 1 } else { 0 }
  if not can_be_in_order(typed[start..], set_lines) { return }
  for edit choices in typed[start..] { choices = choices.filter(line => set_lines.has(line)) }
}
