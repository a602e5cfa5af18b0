// Decides which line of the poem each line in a student's file is. A refrain could be any of its
// copies, so it's judged by the lines on both sides of it, and then by which lines were set.
import ./line_range { LineRange }
import ./near_lines { NearLines }
import ./poem { Poem }
import ./typed_line { Choices, TypedLine }

// `line` is an index in the poem.
pub data Placed { typed: read TypedLine, line: Size }

// Returns the lines that hold a place, in the order of the file. Two may get the same line.
pub fn place(typed: [TypedLine], teacher_copy: Poem) -> List<Placed> {
  // Only loose text is ever left out.
  claim every line in typed {
    line is :loose_text(_) or result.any(each => each.typed == line)
  }

  line_count = teacher_copy.lines.size
  var slots = without_wrong_guesses(slots_for(typed, teacher_copy), line_count)

  // A file that's too short to be the whole poem is likely to be just the set lines.
  if slots.size < line_count { prefer_set_lines(edit slots, teacher_copy.set_lines) }

  lines = smoothest_lines(slots, teacher_copy.set_lines)
  List.filled_by(slots.size, at => Placed { typed: typed[slots[at].index], line: lines[at] })
}

// What a typed line is taken for.
type Role =
  | line
  | line_or_title          // The first that isn't a guess, unless it's marked verse.
  | guess(is_short: Bool)  // Loose text that's nearly a line of the poem.

// A typed line that may hold a place. `index` counts among the typed lines.
data Slot { index: Size, choices: Choices, role: Role }

fn Slot.is_guess(self) -> Bool { @role is :guess(_) }

// Returns how many of the first slots may be a title, which is 1 or 0.
fn title_count(slots: [Slot]) -> Size {
  if slots.first() is some(first) and first.role != :line { 1 } else { 0 }
}

fn slots_for(typed: [TypedLine], teacher_copy: Poem) -> List<Slot> {
  claim every index, line in typed {
    line is :loose_text(_) or result.any(slot => slot.index == index and not slot.is_guess())
  }

  near = NearLines.of(teacher_copy.lines)
  var slots = List<Slot>(), sure_count = 0
  for index, line in typed {
    choices = match line {
      :marked(marked) => marked.verse.choices
      :unmarked(verse) => verse.choices

      // One line before it may be no more than a title.
      :misspelled => choices_after(slots, teacher_copy, may_open: sure_count <= 1)
      :loose_text(text) => {
        if guess_at(index, text, near) is some(guess) { slots.push(guess) }
        continue
      }
    }

    role: Role = if sure_count == 0 and line is not :marked(_) { :line_or_title } else { :line }
    slots.push(Slot { index, choices, role })
    sure_count += 1
  }

  slots
}

fn guess_at(index: Size, text: Str, near: NearLines) -> Slot? {
  letters = poem.letters_of(text)
  if letters.is_empty() { return none }
  choices = try Choices.of(near.to(letters))

  // Half of a short row may be wrong, so a name or a number can be near a line by chance.
  Slot { index, choices, role: :guess(is_short: letters.size <= 2 * near_lines.most_wrong_letters) }
}

// A misspelled line follows the one before it. A guess may turn out to be no line, so the one
// before that counts too. If `may_open`, or nothing can follow them, it may open the poem or the
// set lines.
fn choices_after(earlier: [Slot], teacher_copy: Poem, may_open: Bool) -> Choices {
  last_sure = earlier.find_last_where(slot => not slot.is_guess()) else 0
  var next = earlier[last_sure..]
    .flat_map(slot => slot.choices)
    .filter(line => line + 1 < teacher_copy.lines.size)
    .map(line => Size(line + 1))

  if may_open or next.is_empty() { next.extend([0, teacher_copy.set_lines.first]) }
  next.sort()
  next.dedup()
  next
}

// A row that only resembles a line mustn't move the marks in a whole poem, or put any out of order.
fn without_wrong_guesses(take slots: List<Slot>, line_count: Size) -> List<Slot> {
  claim every slot in old slots { slot.is_guess() or result.has(slot) }

  if not slots.any(slot => slot.is_guess()) { return slots }
  if as_whole_poem(slots, line_count) is some(whole) { return whole }
  all_lines = LineRange { first: 0, last: line_count - 1 }
  if can_be_in_order(slots, all_lines) { return slots }
  likely = slots.filter(slot => slot.role != :guess(is_short: true))
  if can_be_in_order(likely, all_lines) { likely } else { slots }
}

// `result[at]` has each number of the poem's opening lines that `slots[..at]` can be, once a title
// and any guesses are passed over. One that leaves too many or too few lines for the rest of the
// file isn't followed up.
fn counts_copied(slots: [Slot], line_count: Size) -> List<Set<Size>> {
  var copied: List<Set<Size>> = [Set.of([Size(0)])]
  var sure_after = slots.count(slot => not slot.is_guess())
  for at, slot in slots {
    if not slot.is_guess() { sure_after -= 1 }
    var counts = Set<Size>()
    for count in copied[at] {
      if not sure_after <= line_count - count <= slots.size - at { continue }
      if slot.choices.has(count) { counts.add(count + 1) }
      if slot.is_guess() or slot.role == :line_or_title and count == 0 { counts.add(count) }
    }

    copied.push(counts)
  }

  copied
}

// Leaves out guesses so that the rest are just the poem's lines, in order, after any title. Returns
// none if that can't be done.
fn as_whole_poem(slots: [Slot], line_count: Size) -> List<Slot>? {
  claim if result is some(whole) {
    every slot in slots { slot.is_guess() or whole.has(slot) }
  }

  copied = counts_copied(slots, line_count)
  if not copied[slots.size].has(line_count) { return none }

  // From the end, a guess is kept if it can be the last line that's still unfilled, and the slots
  // above it can be all the lines before that. So a later guess wins over an earlier one, and even
  // makes a title of the first line. Otherwise, under a title that's also line 1, a typo could be
  // passed over, and would move the marks above it down a line.
  var kept = List<Slot>(), unfilled: Size = line_count
  for at, slot in reverse slots {
    fills_line = unfilled > 0 and slot.choices.has(unfilled - 1) and copied[at].has(unfilled - 1)
    if fills_line { unfilled -= 1 }
    if fills_line or not slot.is_guess() { kept.push(slot) }
  }

  kept.reverse()
  kept
}

// Whether the slots after any title can all be among these lines, in order.
fn can_be_in_order(slots: [Slot], lines: LineRange) -> Bool {
  var earliest: Int = lines.first
  for slot in slots[title_count(slots)..] {
    line = slot.choices.first_where(line => earliest <= line <= lines.last) else return false
    earliest = line + 1
  }

  true
}

// If the slots after any title can all be set lines, in order, drops their other choices.
fn prefer_set_lines(edit slots: [Slot], set_lines: LineRange) {
  if not can_be_in_order(slots, set_lines) { return }
  start = title_count(slots)
  for edit slot in slots[start..] {
    slot.choices = slot.choices.filter(line => set_lines.has(line))
  }
}

fn are_all_set(choices: Choices, set_lines: LineRange) -> Bool {
  set_lines.has(choices[0]) and set_lines.has(choices[choices.size - 1])
}

fn step_cost(from: Size, to: Size, skip_cost: Int, return_cost: Int) -> Int {
  if to <= from { return_cost } else if to == from + 1 { 0 } else { skip_cost }
}

// Returns the least cost from each choice onward, given those from each choice for the next line.
fn costs_before(
  choices: Choices,
  next: Choices,
  next_costs: [Int],
  skip_cost: Int,
  return_cost: Int,
) -> List<Int> {
  var costs = List.filled(choices.size, 0)

  // `detour` is the least cost of going back, or of skipping to one of `next[skipped_to..]`.
  var detour = (next_costs.min() else panic("every line has a choice")) + return_cost
  var skipped_to = next.size
  for at, line in reverse choices {
    while skipped_to > 0 and next[skipped_to - 1] > line + 1 {
      skipped_to -= 1
      detour = min(detour, next_costs[skipped_to] + skip_cost)
    }

    can_go_on = next.get(skipped_to - 1) == line + 1
    costs[at] = if can_go_on { min(detour, next_costs[skipped_to - 1]) } else { detour }
  }

  costs
}

// Returns a line of the poem for each slot, so that they go back in the poem as seldom as possible,
// then skip ahead as seldom as possible, and then have the most set lines. A tie goes to the
// earlier lines. Going back from a title only counts as a skip.
fn smoothest_lines(slots: [Slot], set_lines: LineRange) -> List<Size> {
  claim result.size == slots.size
  claim every at, line in result { slots[at].choices.has(line) }

  // A line that isn't set costs 1. One skip costs more than all of those, and going back once costs
  // more than all the rest together.
  skip_cost = 1 + slots.count(slot => not are_all_set(slot.choices, set_lines))
  return_costs = List.filled_by(slots.size, at => if at < title_count(slots) {
    skip_cost
  } else {
    slots.size * skip_cost
  })

  // `costs[at][choice]` is the least cost of that choice and the rest of the file after it.
  var costs = List.filled(slots.size, List<Int>())
  for at, slot in reverse slots {
    choices = slot.choices
    costs[at] = if slots.get(at + 1) is some(next) {
      costs_before(choices, next.choices, costs[at + 1], skip_cost, return_costs[at])
    } else {
      List.filled(choices.size, 0)
    }

    if are_all_set(choices, set_lines) { continue }
    for choice, line in choices {
      if not set_lines.has(line) { costs[at][choice] += 1 }
    }
  }

  var lines = List<Size>()
  for at, slot in slots {
    choices = slot.choices
    totals = List.filled_by(choices.size, choice => {
      step =
        lines.last().map(from => step_cost(from, choices[choice], skip_cost, return_costs[at - 1]))
      (step else 0) + costs[at][choice]
    })

    lines.push(choices[totals.find_min_by(total => total) else panic("every line has a choice")])
  }

  lines
}
