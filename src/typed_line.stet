// The lines in a student's file, and the places that the misspelled ones hold.
import ./line_range { LineRange }
import ./near_lines
import ./placement { Choices }
import ./poem { Poem }
import ./scansion { MarkRow }

// A row of the student's that stands for a line of the poem. One that isn't in the poem has no
// marks to count. But if it has marks above it, or is nearly a line, it's probably a misspelled
// one, and so it keeps its place.
pub data TypedLine {
  index: Size,
  choices: Choices,
  marks: MarkRow?,
  slash_count: Size = 0,
  is_guess: Bool = false,  // It has no marks above it and is only nearly a line, so it may be none.
}

pub spec fn TypedLine.has_stress(self) -> Bool {
  not @is_guess and @marks is some(row) and row.has_stress()
}

// A misspelled line with marks follows the one before it. It may open the poem or the set lines if
// nothing can follow that one, or if that one is the first, and so may be a title. A guess may turn
// out to be no line, so the one before that counts too.
pub fn choices_after(earlier: [TypedLine], teacher_copy: Poem) -> Choices {
  last_sure = earlier.find_last_where(each => not each.is_guess) else 0
  var next = earlier[last_sure..]
    .flat_map(each => each.choices)
    .filter(line => line + 1 < teacher_copy.lines.size)
    .map(line => Size(line + 1))

  if next.is_empty() or earlier[..last_sure].all(each => each.is_guess) {
    next.extend([0, teacher_copy.set_lines.first])
  }

  next.sort()
  next.dedup()
  next
}

pub fn may_have_title(typed: [TypedLine]) -> Bool {
  typed.first() is some(line) and line.marks is none
}

// Leaves out guesses so that the rest are just the poem's lines, in order, after any title. Returns
// none if that can't be done.
fn as_whole_poem(typed: [TypedLine], line_count: Size) -> List<TypedLine>? {
  claim if result is some(whole) {
    every line in typed { line.is_guess or whole.has(line) }
  }

  first_sure = typed.find_where(each => not each.is_guess)

  // `copied[at]` has each number of the poem's lines that `typed[..at]` can be. One that leaves too
  // many or too few for the rest of the file isn't followed up.
  var copied: List<Set<Size>> = [Set.of([Size(0)])]
  var sure_after = typed.count(each => not each.is_guess)
  for at, line in typed {
    if not line.is_guess { sure_after -= 1 }
    var counts = Set<Size>()
    for count in copied[at] {
      if not sure_after <= line_count - count <= typed.size - at { continue }
      if line.choices.has(count) { counts.add(count + 1) }
      may_be_title = at == first_sure and count == 0 and line.marks is none
      if line.is_guess or may_be_title { counts.add(count) }
    }

    copied.push(counts)
  }

  if not copied[typed.size].has(line_count) { return none }
  var kept = List<TypedLine>(), count: Size = line_count
  for at, line in reverse typed {
    is_used = count > 0 and copied[at].has(count - 1) and line.choices.has(count - 1)
    if is_used { count -= 1 }
    if is_used or not line.is_guess { kept.push(line) }
  }

  kept.reverse()
  kept
}

fn is_in_order(typed: [TypedLine], line_count: Size) -> Bool {
  choices = typed[if may_have_title(typed) { 1 } else { 0 }..].map(each => each.choices)
  placement.can_be_in_order(choices, LineRange { first: 0, last: line_count - 1 })
}

// Half of such a row may be wrong, so a name or a number can be near a line by chance.
fn is_short(text: Str) -> Bool {
  poem.letters_of(text).size <= 2 * near_lines.most_wrong_letters
}

// A row that only resembles a line mustn't move the marks in a whole poem, or put any out of order.
pub fn without_wrong_guesses(
  take typed: List<TypedLine>,
  rows: [Str],
  line_count: Size,
) -> List<TypedLine> {
  claim every line in old typed { line.is_guess or result.has(line) }

  if not typed.any(each => each.is_guess) { return typed }
  if as_whole_poem(typed, line_count) is some(whole) { return whole }
  if is_in_order(typed, line_count) { return typed }
  likely = typed.filter(each => not (each.is_guess and is_short(rows[each.index])))
  if is_in_order(likely, line_count) { likely } else { typed }
}
