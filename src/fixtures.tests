// The poems and readings that tests start from.
import ./line_range { LineRange }
import ./poem { Poem }

// `first` and `last` count from 1, as they do in --lines.
pub fn numbered(first: Int, last: Int) -> LineRange {
  LineRange { first: first - 1, last: last - 1 }
}

pub fn poem_of(verse: Str, set_lines: LineRange? = none) -> Poem {
  whole = poem.parse(verse) else panic("the test's poem has no verse")
  range = set_lines else return whole
  whole.with_set_lines(range) else panic("the test's poem doesn't have those lines")
}
