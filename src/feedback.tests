import ./meters

const divided = """
  Ty-ger, ty-ger, burn-ing bright,
  In the for-ests of the night;
  What im-mor-tal hand or eye
  """

const trochaic = "meter trochaic: /x | /x | /x | /x\nallow cut short: / at last"
const iambic = "meter iambic: x/ | x/ | x/ | x/\nallow headless: / at first"

fn feedback_on(typed: Str, meter_file: Str) -> Text {
  teacher_copy = poem.parse(divided) else panic("the test's poem has no verse")
  student = reading.parse(typed, teacher_copy, 2)
  write("ann", teacher_copy, student, ranking.rank(teacher_copy, student, meters.parse(meter_file)))
    .join("\n")
}

test "the student's stresses are shown as typed, above the meter's" {
  typed = """
    /  x | /  x |  /  x  |  /
    Tyger, tyger, burning bright
    x   x| /  x |  /       /
    In the forests of the night
    """

  expect feedback_on(typed, "{iambic}\n{trochaic}") == """
    == Feedback on ann ==
    Closest meter: trochaic (1 departure, 1 difference in bars, 2 allowed variations)
    Next closest: iambic (1 departure, 11 differences in bars, 1 allowed variation)
    Lines with no stresses marked: 3

    Line 1
      you    /   x    | /   x    | /     x   | /
             Ty- ger,   ty- ger,   burn- ing   bright,
      meter  /   x    | /   x    | /     x   | /
      - Foot 4 is an allowed variation: cut short.

    Line 2
      you    x  x   | /    x    | /  .     /
             In the   for- ests   of the   night;
      meter  /  x   | /    x    | /  x   | /
      - You heard "In" (syllable 1) as weak, where the meter is strong.
      - Foot 4 is an allowed variation: cut short.
      - Your bars differ from the meter's in 1 place.
      - You left 1 syllable unmarked.
    """
}

test "slips in typing are explained" {
  typed = """
    /    x ? x     /  x     /      x
    Tyger, tyger, burning bright
    / x
    In the forest
                                       /
    What immortal hand or eye
    /
    """

  expect feedback_on(typed, trochaic) == """
    == Feedback on ann ==
    Closest meter: trochaic (0 departures, 1 allowed variation)
    Lines with no stresses marked: 2-3
    The marks in row 3 of your file weren't counted: "In the forest" isn't a line of the poem.
    The marks in row 7 of your file weren't counted: there's no verse right below them.

    Line 1
      you    /   x      .   x      /     x     /
             Ty- ger,   ty- ger,   burn- ing   bright,
      meter  /   x    | /   x    | /     x   | /
      - Foot 4 is an allowed variation: cut short.
      - You left 1 syllable unmarked.
      - The weak mark in column 6 was moved to "ger" (syllable 2).
      - The weak mark in column 32 wasn't counted: it has no free syllable in reach.
      - The character in column 8 isn't a mark, and wasn't counted.

    Line 3
      - The strong mark in column 36 wasn't counted: it has no free syllable in reach.
    """
}

test "a tie between meters is reported" {
  text = feedback_on("/\nTyger tyger burning bright", "{iambic}\n{trochaic}")
  expect text.contains(
    "Closest meter: iambic (0 departures, 1 allowed variation)\nJust as close: trochaic\n"
  )
}

test "a line that's too long or too short for the meter says where" {
  typed = "/  x  /  x   /  x     /\nTyger tyger burning bright"
  expect feedback_on(typed, "meter three: /x|/x|/x").ends_with("""
      meter  /   x    | /   x    | /     x   +
      - The meter has no beat for "bright" (syllable 7).
    """)
  expect feedback_on(typed, "meter five: /x|/x|/x|/x|/x").ends_with("""
      - Foot 4 has no syllable for a weak beat.
      - Foot 5 is missing.
    """)
}

test "a reading with no marks gets no meter" {
  expect feedback_on("", trochaic)
    == "== Feedback on ann ==\nNo stresses were found, so there's no closest meter."
}

expect as_ranges([1, 3, 4, 5, 7, 8, 10]) == "1, 3-5, 7-8, 10"
