// What the command tells a student about the meter.
import server/scenarios { CommandResult }
import ../main { Files, run }
import ./samples { dimeter }

test "my lines may come in any order, and keep their places in their stanzas" with scenarios {
  mariner = """
    # The Ancient Mariner
    The sun came up up-on the left,
    Out of the sea came he!

    And he shone bright, and on the right
    Went down in-to the sea.

    """
  ballad_meters = """
    meter long meter: x/ | x/ | x/ | x/
    meter ballad: x/ | x/ | x/ | x/ ; x/ | x/ | x/
      allow reversed foot: /x at first
    meter common meter: x/ | x/ | x/ | x/ ; x/ | x/ | x/
      allow trochee: /x at 1

    """
  typed = """
    x    /    x /  x   /
    Went down into the sea.
    /   x  x   /   x    /
    Out of the sea came he!

    """

  files: Files = [("poem", mariner), ("meters", ballad_meters), ("ann.txt", typed)]
  expect run("poem meters ann.txt --only feedback", files) == CommandResult {
    stdout: """
      == Feedback on ann.txt ==
      Closest meter: ballad (0 departures, 1 allowed variation)
      Just as close: common meter
      Next closest: long meter (4 departures)
      Lines with no stresses marked: 1, 3

      Line 2
        you    /   x    x   /     x    /
               Out of   the sea   came he!
        meter  /   x  | x   /   | x    /
        - Foot 1 is an allowed variation: reversed foot.

      Line 4
        you    x    /      x   /    x   /
               Went down   in- to   the sea.
        meter  x    /    | x   /  | x   /

      """,
  }
}

test "I'm told of extra syllables and missing feet" with scenarios {
  verse = "The sun has set a-gain\nGood night\n"
  typed = "x  /    x   /   x /\nThe sun has set again\nx    /\nGood night\n"
  files: Files = [("poem", verse), ("meters", dimeter), ("ann.txt", typed)]
  expect run("poem meters ann.txt --only feedback", files) == CommandResult {
    stdout: """
      == Feedback on ann.txt ==
      Closest meter: iambic dimeter (4 departures)

      Line 1
        you    x   /     x   /   x  /
               The sun   has set a- gain
        meter  x   /   | x   /   +  +
        - The meter has no beat for "a" (syllable 5).
        - The meter has no beat for "gain" (syllable 6).
        - The strong mark in column 4 was moved to "sun" (syllable 2).

      Line 2
        you    x    /
               Good night
        meter  x    /
        - Foot 2 is missing.

      """,
  }
}
