// What the command makes of the ways in which students type.
import server/scenarios { CommandResult }
import ../main { Files, run, scored }
import ./samples { dimeter, dusk, iambic, poison_key, poison_tree, sonnet, three_meters }

test "with no slip, a mark beside its syllable is lost, and a tab reaches column 9" with scenarios {
  typed = "\t u  '  u    '\r\n        The sun has set\r\n"
  files: Files = [("poem", "The sun has set\n"), ("meters", dimeter), ("ann.txt", typed)]
  expect run("poem meters ann.txt --slip 0 --only feedback", files) == CommandResult {
    stdout: """
      == Feedback on ann.txt ==
      Closest meter: iambic dimeter (0 departures)

      Line 1
        you    x   /     .   /
               The sun   has set
        meter  x   /   | x   /
        - You left 1 syllable unmarked.
        - The weak mark in column 16 wasn't counted: it has no free syllable in reach.

      """,
  }
}

test "a row with dashes for its weak beats is reported to the student and the class"
    with scenarios {
  typed_cy = """
     -  -  / -    -    /    -    -   /   -   -   /
    The Assyrian came down like the wolf on the fold,
    """
  files: Files = [
    ("meters", iambic),
    ("byron", "The As-syr-ian came down like the wolf on the fold,"),
    ("cy", typed_cy),
  ]

  expect run("byron meters cy", files).stdout.starts_with("""
    == Feedback on cy ==
    No stresses were found, so there's no closest meter.
    The marks in row 1 of your file weren't counted: most of that row isn't marks. Type / for strong and x for weak.

    == Class copy of 1 reading ==
    Some marks in 1 reading weren't counted. The feedback says why.
    """)
}

test "a row that's all in another notation is reported to the student and the class"
    with scenarios {
  row = each("  w   s  w  s", "  ∪   —  ∪  —", "  -   \\  -  \\", "da  DUM da DUM")
  files: Files = [("poem", sonnet), ("meters", iambic), ("cy", "{row}\nShall I compare")]
  expect run("poem meters cy", files).stdout.starts_with("""
    == Feedback on cy ==
    No stresses were found, so there's no closest meter.
    The marks in row 1 of your file weren't counted: most of that row isn't marks. Type / for strong and x for weak.

    == Class copy of 1 reading ==
    Some marks in 1 reading weren't counted. The feedback says why.
    """)
}

test "the rows that weren't counted are reported in the order of my file" with scenarios {
  typed = """
    w   s   w   s
    The sun has set
    x   /     -   /
    The birds are still
    /   x     x   /
    The birds are still
    -   -   -   /
    The sun has set

    """

  files: Files = [("poem", dusk), ("meters", dimeter), ("ann.txt", typed)]
  expect run("poem meters ann.txt --only feedback", files) == CommandResult {
    stdout: """
      == Feedback on ann.txt ==
      Closest meter: iambic dimeter (0 departures)
      Lines with no stresses marked: 1
      The marks in row 1 of your file weren't counted: most of that row isn't marks. Type / for strong and x for weak.
      The marks in row 5 of your file weren't counted: you had already marked that line.
      The marks in row 7 of your file weren't counted: most of that row isn't marks. Type / for strong and x for weak.

      Line 2
        you    x   /       .   /
               The birds   are still
        meter  x   /     | x   /
        - You left 1 syllable unmarked.
        - The character in column 11 isn't a mark, and wasn't counted.

      """,
  }
}

test "a word among my marks isn't a stress" with scenarios {
  files: Files = [
    ("poem", dusk),
    ("meters", dimeter),
    ("a.txt", " x   /   x  unsure\nThe sun has set\n"),
  ]

  expect run("poem meters a.txt --only feedback", files) == CommandResult {
    stdout: """
      == Feedback on a.txt ==
      Closest meter: iambic dimeter (0 departures)
      Lines with no stresses marked: 2

      Line 1
        you    x   /     x   .
               The sun   has set
        meter  x   /   | x   /
        - You left 1 syllable unmarked.
        - Your remark from column 13 on wasn't read for marks.

      """,
  }
}

test "a long remark doesn't lose the marks before it, and the class is warned" with scenarios {
  row = " x   /   x   /   I'm fairly sure that it's iambic, but / could be x"
  files: Files = [("poem", dusk), ("meters", dimeter), ("a.txt", "{row}\nThe sun has set\n")]
  expect run("poem meters a.txt", files) == CommandResult {
    stdout: """
      == Feedback on a.txt ==
      Closest meter: iambic dimeter (0 departures)
      Lines with no stresses marked: 2

      Line 1
        you    x   /     x   /
               The sun   has set
        meter  x   /   | x   /
        - Your remark from column 18 on wasn't read for marks.

      == Class copy of 1 reading ==
      Some marks in 1 reading weren't counted. The feedback says why.
      No syllable is disputed.

      Line 1
        class     x   /   x   /
                  The sun has set
        strong    0   1   0   1
        weak      1   0   1   0
        unmarked  0   0   0   0

      Line 2
        class     .   .     .   .
                  The birds are still
        strong    0   0     0   0
        weak      0   0     0   0
        unmarked  1   1     1   1

      """,
  }
}

test "my name right above a line isn't a row of marks" with scenarios {
  typed = "Xu Li\nThe sun has set\n x    /    x    /\nThe birds are still\n"
  files: Files = [("poem", dusk), ("meters", dimeter), ("a.txt", typed)]
  expect run("poem meters a.txt --only feedback", files) == CommandResult {
    stdout: """
      == Feedback on a.txt ==
      Closest meter: iambic dimeter (0 departures)
      Lines with no stresses marked: 1

      Line 2
        you    x   /       x   /
               The birds   are still
        meter  x   /     | x   /

      """,
  }
}

test "a quotation in a credit, a comment, a misspelled line or a title is ordinary text"
    with scenarios {
  files: Files = [
    ("poem", poison_tree),
    ("meters", three_meters),
    ("ann.txt", "{poison_key}'A Poison Tree', William Blake\n"),
    ("ben.txt", "{poison_key.replace("/", "'")}'I' could be weak too.\n"),
    ("cy.txt", poison_key.replace("grow.", "gro.'")),
    ("di.txt", "'O Tree!'\n\n{poison_key}"),
    ("key.txt", "‘A Poison Tree’\n\n{poison_key}"),
  ]

  expect run(
    "poem meters ann.txt ben.txt cy.txt di.txt --lines 2 --key key.txt --only scores",
    files,
  )
    == scored([
      "ann.txt,8,0,0,0,iambic tetrameter,no",
      "ben.txt,8,0,0,0,iambic tetrameter,no",
      "cy.txt,8,0,0,0,iambic tetrameter,no",
      "di.txt,8,0,0,0,iambic tetrameter,no",
    ])
}

test "a title in quotation marks doesn't stress the line below it" with scenarios {
  files: Files = [
    ("poem", poison_tree),
    ("meters", three_meters),
    ("ann.txt", "‘A Poison Tree’\n{poison_key}"),
  ]

  expect run("poem meters ann.txt --only feedback", files) == CommandResult {
    stdout: """
      == Feedback on ann.txt ==
      Closest meter: iambic tetrameter (0 departures)
      Next closest: trochaic trimeter (2 departures)
      Lines with no stresses marked: 1, 3-4

      Line 2
        you    x /      x  /        x  /       x   /
               I told   my wrath,   my wrath   did end.
        meter  x /    | x  /      | x  /     | x   /

      """,
  }
}

test "marks that I type below my lines are reported, and not counted" with scenarios {
  typed = "The sun has set\n /   x   x   /\nThe birds are still\n x    /    x    /\n"
  files: Files = [("poem", dusk), ("meters", dimeter), ("a.txt", typed)]
  expect run("poem meters a.txt", files) == CommandResult {
    stdout: """
      == Feedback on a.txt ==
      No stresses were found, so there's no closest meter.
      The marks in row 2 of your file weren't counted: they seem to be below their line. Type them above it.
      The marks in row 4 of your file weren't counted: they seem to be below their line. Type them above it.

      == Class copy of 1 reading ==
      Some marks in 1 reading weren't counted. The feedback says why.
      No syllable is disputed.

      Line 1
        class     .   .   .   .
                  The sun has set
        strong    0   0   0   0
        weak      0   0   0   0
        unmarked  1   1   1   1

      Line 2
        class     .   .     .   .
                  The birds are still
        strong    0   0     0   0
        weak      0   0     0   0
        unmarked  1   1     1   1

      """,
  }
}

test "a spare row at the end doesn't lose the marks that I typed above my lines" with scenarios {
  typed = " x   /   x   /\nThe sun has set\n x    /    x    /\nThe birds are still\n x / x /\n"
  files: Files = [("poem", dusk), ("meters", dimeter), ("a.txt", typed)]
  expect run("poem meters a.txt --only feedback", files) == CommandResult {
    stdout: """
      == Feedback on a.txt ==
      Closest meter: iambic dimeter (0 departures)
      The marks in row 5 of your file weren't counted: there's no verse right below them.

      Line 1
        you    x   /     x   /
               The sun   has set
        meter  x   /   | x   /

      Line 2
        you    x   /       x   /
               The birds   are still
        meter  x   /     | x   /

      """,
  }
}

test "I'm told that slashes inside my lines weren't counted" with scenarios {
  typed = " x   /     x   /\nThe sun / has set\nThe birds / are still\n"
  files: Files = [("poem", dusk), ("meters", dimeter), ("a.txt", typed)]
  expect run("poem meters a.txt --only feedback", files) == CommandResult {
    stdout: """
      == Feedback on a.txt ==
      Closest meter: iambic dimeter (0 departures)
      Lines with no stresses marked: 2

      Line 1
        you    x   /     x   /
               The sun   has set
        meter  x   /   | x   /
        - Slashes inside a line aren't marks or bars, and weren't counted.

      Line 2
        - Slashes inside a line aren't marks or bars, and weren't counted.

      """,
  }
}

test "a slash that's in the teacher's copy gets no note" with scenarios {
  files: Files = [
    ("poem", "The sun has set/\n"),
    ("meters", dimeter),
    ("a.txt", " x   /   x   /\nThe sun has set/\n"),
  ]

  expect run("poem meters a.txt --only feedback", files) == CommandResult {
    stdout: """
      == Feedback on a.txt ==
      Closest meter: iambic dimeter (0 departures)

      Line 1
        you    x   /     x   /
               The sun   has set/
        meter  x   /   | x   /

      """,
  }
}

test "the teacher's pause isn't my bar, unless I add bars of my own to the line" with scenarios {
  verse = "To err is human, || to forgive divine.\n"
  key = "x  /  |x  /|x       / |x  /   |x /\n{verse}"
  files: Files = [
    ("poem", "To err is hu-man, || to for-give di-vine.\n"),
    ("meters", three_meters),
    ("ann.txt", key),
    ("ben.txt", "x  /   x  / x       /  x  /    x /\n{verse}"),
    ("cy.txt", "x  /  |x  /|x    |  / |x  /   |x /\n{verse}"),
    (
      "di.txt",
      "x  /     x  /  x       /    x  /      x /\nTo err | is hu|man, || to | forgive | divine.\n",
    ),
    ("ed.txt", "x  /  |x  /|x    / |x  /   |x /\nTo err is human, to forgive divine.\n"),
    ("key.txt", key),
  ]

  expect run("poem meters ann.txt ben.txt cy.txt di.txt ed.txt --key key.txt --only scores", files)
    == scored([
      "ann.txt,10,0,0,0,iambic pentameter,no",
      "ben.txt,10,0,0,4,iambic pentameter,no",
      "cy.txt,10,0,0,1,iambic pentameter,no",
      "di.txt,10,0,0,1,iambic pentameter,no",
      "ed.txt,10,0,0,0,iambic pentameter,no",
    ])
}
