// One or more lines of a poem in a row.

// These are indexes, which count from 0. Both ends are included.
pub data LineRange { first: Size, last: Size } where first <= last

pub fn LineRange.has(self, line: Int) -> Bool { @first <= line <= @last }

pub fn LineRange.count(self) -> Int { @last - @first + 1 }
