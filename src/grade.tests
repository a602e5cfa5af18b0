import ./fixtures { poem_of }

fn graded(typed: Str, typed_key: Str) -> Grade {
  teacher_copy = poem_of("a b c d\ne f g h")
  of_reading(reading.parse(typed, teacher_copy, 2), answer_key.parse(typed_key, teacher_copy, 2))
}

test judge {
  :strong, :strong => :matched
  :weak, :weak     => :matched
  :strong, :either => :matched
  :weak, :either   => :matched
  :strong, :weak   => :differed
  :weak, :strong   => :differed
  none, :strong    => :unmarked
  none, :either    => :unmarked
}

test "a syllable that the key leaves unmarked isn't judged" {
  expect graded("x / x /\na b c d\nx / x /\ne f g h", "x   / ?\na b c d")
    == Grade { matched: 2, differed: 1 }
}

test "a student's own question mark matches nothing" {
  expect graded("? /\na b c d", "? ?\na b c d") == Grade { matched: 1, unmarked: 1 }
}

test "a line that I skip counts, for stresses and for bars" {
  expect graded("", "x /|x /\na b c d\n |   |\ne f g h")
    == Grade { unmarked: 4, bar_differences: 3 }
}

test "my bars are only compared in lines where the key has some" {
  typed = "x|/|x /\na b c d\nx|/|x|/\ne f g h"
  expect graded(typed, "x /|x|/\na b c d\n| x / x / |\n  e f g h")
    == Grade { matched: 8, bar_differences: 2 }
}

test "bars count the same in a row of their own, among the marks or in the verse" {
  typed = each("   |\na b c d", "   |  x\na b c d", "      x\na b|c d")
  expect graded(typed, "x\na b|c d") == Grade { unmarked: 1 }
}
