// The limits that README.md warns a teacher of. If one is lifted, take it out of README.md too.
import server/scenarios
import ../fixtures { heard, poem_of, reading_of }
import ../main { Files, run }
import ../meters
import ../notation { written }
import ./samples { ann, ben, iambic, sonnet }

test "a title in my copy is a line unless it starts with #" {
  expect poem_of("Dusk\nThe sun has set").lines.size == 2
  expect poem_of("# Dusk\nThe sun has set").lines.size == 1
}

test "dots and bullets don't divide syllables" {
  expect poem_of(each("sun...set", "sun•set")).lines[0].syllables.size == 1
}

test "a meter with spaces for bars is one foot" {
  expect meters.parse("meter iambic: x/ x/ x/")[0].pattern(0).size == 1
}

test "an extra mark can push others off their syllables, even in the key" {
  typed = "x  / x  x x  /   x\nA fire is a memory"
  read = reading_of(typed, "A fire is a mem-o-ry", author: each(:student, :teacher))
  expect written(read.lines[0].heard) == "x/xxx/x" and not read.has_uncounted_marks()
}

test "a row of one sign is a divider" {
  expect reading_of("\\ \\ \\\nThe woods are lovely") == reading_of("The woods are lovely")
}

test "a stanza's number or a legend is counted right above an unmarked line" {
  expect heard("X\nThe woods are lovely") == "x.... .... ...."
  expect heard("/ = strong, x = weak\nThe woods are lovely") == "/.... .... ...."
}

test "a typo that turns a line into a row of marks can mark the next line" {
  expect heard("U\nWe sail", "Up\nWe sail") == ". x."
  expect heard("' want\nWe sail", "'I want\nWe sail") == ".. /."
}

test "an emptied report counts as a reading" with scenarios {
  files: Files = [("poem", sonnet), ("meters", iambic), ("ann", ann), ("out", "")]
  expect run("poem meters ann out --only class", files).stdout
    .starts_with("== Class copy of 2 readings ==\nNo syllable is disputed.")
}

test "the last of a repeated option is used" with scenarios {
  files: Files = [("poem", sonnet), ("meters", iambic), ("ben", ben)]
  expect run("poem meters ben --slip 0 --only class --slip 2 --only feedback", files)
    == run("poem meters ben --slip 2 --only feedback", files)
}
