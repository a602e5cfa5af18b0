// The poems and readings that tests start from.
import ./beats { Author }
import ./line_range { LineRange }
import ./notation { written }
import ./poem { Poem }
import ./reading { Reading }

// `first` and `last` count from 1, as they do in --lines.
pub fn numbered(first: Int, last: Int) -> LineRange {
  LineRange { first: first - 1, last: last - 1 }
}

pub fn poem_of(verse: Str, set_lines: LineRange? = none) -> Poem {
  whole = poem.parse(verse) else panic("the test's poem has no verse")
  range = set_lines else return whole
  whole.with_set_lines(range) else panic("the test's poem doesn't have those lines")
}

pub const woods = "The woods are love-ly\nAnd miles to go\nAnd miles to go"

pub fn reading_of(
  text: Str,
  verse: Str = woods,
  set_lines: LineRange? = none,
  author: Author = :student,
) -> Reading {
  reading.parse(text, poem_of(verse, set_lines), 2, author)
}

pub fn heard_lines(student: Reading) -> List<Text> {
  student.lines.map(line => written(line.heard))
}

// Returns what a student heard in each line, with spaces between the lines.
pub fn heard(text: Str, verse: Str = woods, set_lines: LineRange? = none) -> Text {
  heard_lines(reading_of(text, verse, set_lines)).join(" ")
}
