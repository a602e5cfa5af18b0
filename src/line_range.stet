// One or more lines of a poem in a row.

// These are indexes, which count from 0. Both ends are included.
pub data LineRange { first: Size, last: Size } where first <= last

pub fn LineRange.has(self, line: Int) -> Bool { @first <= line <= @last }

pub fn LineRange.count(self) -> Int { @last - @first + 1 }

// The teacher numbers lines from 1, as the feedback does.
pub LineRange is Shown {
  fn text(self) -> Text { "{@first + 1}-{@last + 1}" }
}

fn index_of(digits: Str) -> Size? {
  number = try digits.parse_digits(10)
  Size.of(number - 1)
}

pub LineRange is FromText {
  misfit = "must be a line's number from 1 up, or a rising range such as 5-8"

  fn read(text: Str) -> LineRange? {
    (start, end) = text.cut('-')
    first = try index_of(start)
    last = try index_of(end else start)
    if first <= last { LineRange { first, last } } else { none }
  }
}
