// Finds the lines of the poem that a misspelled row may have been meant for. The lines are sorted,
// so that a row needn't be compared with each one.
import ./poem { Line }

pub const most_wrong_letters = 2

data Spelling { letters: List<Char>, line: Size }

pub type NearLines { sorted: List<Spelling> }

pub fn NearLines.of(lines: [Line]) -> NearLines {
  var sorted = List.filled_by(lines.size, line => Spelling { letters: lines[line].letters, line })
  sorted.sort_by(each => each.letters[..])
  NearLines { sorted }
}

// The first `depth` letters of the sorted lines in `start..end` are the same, and can be made into
// the row's first `used` letters by `edits` changes.
data Prefix { start: Size, end: Size, depth: Size, used: Size, edits: Size }

// Returns the lines that are within two added, dropped or changed letters of a row's, in order.
pub fn NearLines.to(self, typed: [Char]) -> List<Size> {
  var found = Set<Size>()
  var waiting: List<Prefix> = [Prefix { start: 0, end: @sorted.size, depth: 0, used: 0, edits: 0 }]
  while waiting.pop() is some(prefix) {
    Prefix { start, end, depth, used, edits } = prefix
    if start == end or edits > most_wrong_letters { continue }

    // With no edits left, the rest of a line has to be the rest of the row.
    if edits == most_wrong_letters {
      rest = typed[used..]
      first = start + @sorted[start..end].partition_point(each => each.letters[depth..] < rest)
      for each in @sorted[first..end] {
        if each.letters[depth..] != rest { break }
        found.add(each.line)
      }

      continue
    }

    // Take the lines that go on as the first does, and leave the rest for later.
    next = @sorted[start].letters.get(depth)
    split = start + @sorted[start..end].partition_point(each => each.letters.get(depth) == next)
    waiting.push(Prefix { ..prefix, start: split })
    if next is none {
      if edits + typed.size - used <= most_wrong_letters {
        found.extend(@sorted[start..split].map(each => each.line))
      }

      continue
    }

    // Their next letter was dropped, or else was typed, rightly or not, after any that were added.
    longer = Prefix { ..prefix, end: split, depth: depth + 1 }
    waiting.push(Prefix { ..longer, edits: edits + 1 })
    for added, letter in typed[used..].first_items(most_wrong_letters - edits + 1) {
      changed = if letter == next { 0 } else { 1 }
      waiting.push(Prefix { ..longer, used: used + added + 1, edits: edits + added + changed })
    }
  }

  found.keys().sorted()
}
