// These tests run the real main on a simulated machine.
import tasks
import server/scenarios { CommandResult, run_command, start_command, write_file }

const sonnet = "# Sonnet 18\nShall I com-pare"
const iambic = "meter iambic: x/ | x/\n  allow reversed first foot: /x at first"
const ann = "  x   /| x  /\nShall I compare"
const ben = "  /    x x  /\nShall I compare"

// Each is a name and its text.
type Files = List<(Text, Text)>

// Runs a scene on a machine that has just these files.
fn with_files(files: Files, scene: fn()) {
  scenarios.run(
    main,
    autostart: false,
    files: files.map(((name, text)) => (name[..], text.bytes)),
    scene,
  )
}

fn run(arguments: Str, files: Files) -> CommandResult {
  var result = CommandResult {}
  with_files(files, () => { result = run_command(arguments) })
  result
}

const feedback_text = """
  == Feedback on ann ==
  Closest meter: iambic (0 departures)

  Line 1
    you    x     / | x    /
           Shall I   com- pare
    meter  x     / | x    /

  == Feedback on ben ==
  Closest meter: iambic (0 departures, 1 allowed variation)

  Line 1
    you    /     x   x    /
           Shall I   com- pare
    meter  /     x | x    /
    - Foot 1 is an allowed variation: reversed first foot.
    - The weak mark in column 8 was moved to "I" (syllable 2).

  """

const class_text = """
  == Class copy of 2 readings ==
  2 disputed syllables, most disputed first:
    Line 1, "Shall" (syllable 1): 1 strong, 1 weak
    Line 1, "I" (syllable 2): 1 strong, 1 weak

  Line 1
    class     ?       ?   x    /
              [Shall] [I] com- pare
    strong    1       1   0    2
    weak      1       1   2    0
    unmarked  0       0   0    0

  """

test "it prints the feedback, the class copy or both" with scenarios {
  files: Files = [("poem", sonnet), ("meters", iambic), ("ann", ann), ("ben", ben)]
  expect run("poem meters ann ben", files)
    == CommandResult { stdout: "{feedback_text}\n{class_text}" }
  expect run("poem meters ann ben --only feedback", files)
    == CommandResult { stdout: feedback_text }
  expect run("poem meters ann ben --only class", files) == CommandResult { stdout: class_text }
}

test "--slip sets how far a mark may move" with scenarios {
  files: Files = [("poem", sonnet), ("meters", iambic), ("ben", ben)]
  expect run("poem meters ben --slip 0", files).stdout.contains("column 8 wasn't counted")
  expect run("poem meters ben --slip {Int.max_value() >> 7}", files).exit_code == 0
  expect run("poem meters ben --slip -1", files).exit_code == 2
}

test "a row with dashes for its weak beats is reported to the student and the class"
    with scenarios {
  typed_cy = """
     -  -  / -    -    /    -    -   /   -   -   /
    The Assyrian came down like the wolf on the fold,
    """
  files: Files = [
    ("meters", iambic),
    ("byron", "The As-syr-ian came down like the wolf on the fold,"),
    ("cy", typed_cy),
  ]

  expect run("byron meters cy", files).stdout.starts_with("""
    == Feedback on cy ==
    No stresses were found, so there's no closest meter.
    The marks in row 1 of your file weren't counted: most of that row isn't marks. Type / for strong and x for weak.

    == Class copy of 1 reading ==
    Some marks in 1 reading weren't counted. The feedback says why.
    """)
}

test "a row that's all in another notation is reported to the student and the class"
    with scenarios {
  row = each("  w   s  w  s", "  ∪   —  ∪  —", "  -   \\  -  \\", "da  DUM da DUM")
  files: Files = [("poem", sonnet), ("meters", iambic), ("cy", "{row}\nShall I compare")]
  expect run("poem meters cy", files).stdout.starts_with("""
    == Feedback on cy ==
    No stresses were found, so there's no closest meter.
    The marks in row 1 of your file weren't counted: most of that row isn't marks. Type / for strong and x for weak.

    == Class copy of 1 reading ==
    Some marks in 1 reading weren't counted. The feedback says why.
    """)
}

const dusk = "The sun has set\nThe birds are still\n"

test "a word among my marks isn't a stress" with scenarios {
  files: Files = [
    ("poem", dusk),
    ("meters", dimeter),
    ("a.txt", " x   /   x  unsure\nThe sun has set\n"),
  ]

  expect run("poem meters a.txt --only feedback", files) == CommandResult {
    stdout: """
      == Feedback on a.txt ==
      Closest meter: iambic dimeter (0 departures)
      Lines with no stresses marked: 2

      Line 1
        you    x   /     x   .
               The sun   has set
        meter  x   /   | x   /
        - You left 1 syllable unmarked.
        - Your remark from column 13 on wasn't read for marks.

      """,
  }
}

test "my name right above a line isn't a row of marks" with scenarios {
  typed = "Xu Li\nThe sun has set\n x    /    x    /\nThe birds are still\n"
  files: Files = [("poem", dusk), ("meters", dimeter), ("a.txt", typed)]
  expect run("poem meters a.txt --only feedback", files) == CommandResult {
    stdout: """
      == Feedback on a.txt ==
      Closest meter: iambic dimeter (0 departures)
      Lines with no stresses marked: 1

      Line 2
        you    x   /       x   /
               The birds   are still
        meter  x   /     | x   /

      """,
  }
}

test "a long remark doesn't lose the marks before it, and the class is warned" with scenarios {
  row = " x   /   x   /   I'm fairly sure that it's iambic, but / could be x"
  files: Files = [("poem", dusk), ("meters", dimeter), ("a.txt", "{row}\nThe sun has set\n")]
  expect run("poem meters a.txt", files) == CommandResult {
    stdout: """
      == Feedback on a.txt ==
      Closest meter: iambic dimeter (0 departures)
      Lines with no stresses marked: 2

      Line 1
        you    x   /     x   /
               The sun   has set
        meter  x   /   | x   /
        - Your remark from column 18 on wasn't read for marks.

      == Class copy of 1 reading ==
      Some marks in 1 reading weren't counted. The feedback says why.
      No syllable is disputed.

      Line 1
        class     x   /   x   /
                  The sun has set
        strong    0   1   0   1
        weak      1   0   1   0
        unmarked  0   0   0   0

      Line 2
        class     .   .     .   .
                  The birds are still
        strong    0   0     0   0
        weak      0   0     0   0
        unmarked  1   1     1   1

      """,
  }
}

test "marks that I type below my lines are reported, and not counted" with scenarios {
  typed = "The sun has set\n /   x   x   /\nThe birds are still\n x    /    x    /\n"
  files: Files = [("poem", dusk), ("meters", dimeter), ("a.txt", typed)]
  expect run("poem meters a.txt", files) == CommandResult {
    stdout: """
      == Feedback on a.txt ==
      No stresses were found, so there's no closest meter.
      The marks in row 2 of your file weren't counted: they seem to be below their line. Type them above it.
      The marks in row 4 of your file weren't counted: they seem to be below their line. Type them above it.

      == Class copy of 1 reading ==
      Some marks in 1 reading weren't counted. The feedback says why.
      No syllable is disputed.

      Line 1
        class     .   .   .   .
                  The sun has set
        strong    0   0   0   0
        weak      0   0   0   0
        unmarked  1   1   1   1

      Line 2
        class     .   .     .   .
                  The birds are still
        strong    0   0     0   0
        weak      0   0     0   0
        unmarked  1   1     1   1

      """,
  }
}

test "a spare row at the end doesn't lose the marks that I typed above my lines" with scenarios {
  typed = " x   /   x   /\nThe sun has set\n x    /    x    /\nThe birds are still\n x / x /\n"
  files: Files = [("poem", dusk), ("meters", dimeter), ("a.txt", typed)]
  expect run("poem meters a.txt --only feedback", files) == CommandResult {
    stdout: """
      == Feedback on a.txt ==
      Closest meter: iambic dimeter (0 departures)
      The marks in row 5 of your file weren't counted: there's no verse right below them.

      Line 1
        you    x   /     x   /
               The sun   has set
        meter  x   /   | x   /

      Line 2
        you    x   /       x   /
               The birds   are still
        meter  x   /     | x   /

      """,
  }
}

test "I'm told that slashes inside my lines weren't counted" with scenarios {
  typed = " x   /     x   /\nThe sun / has set\nThe birds / are still\n"
  files: Files = [("poem", dusk), ("meters", dimeter), ("a.txt", typed)]
  expect run("poem meters a.txt --only feedback", files) == CommandResult {
    stdout: """
      == Feedback on a.txt ==
      Closest meter: iambic dimeter (0 departures)
      Lines with no stresses marked: 2

      Line 1
        you    x   /     x   /
               The sun   has set
        meter  x   /   | x   /
        - Slashes inside a line aren't marks or bars, and weren't counted.

      Line 2
        - Slashes inside a line aren't marks or bars, and weren't counted.

      """,
  }
}

test "a slash that's in the teacher's copy gets no note" with scenarios {
  files: Files = [
    ("poem", "The sun has set/\n"),
    ("meters", dimeter),
    ("a.txt", " x   /   x   /\nThe sun has set/\n"),
  ]

  expect run("poem meters a.txt --only feedback", files) == CommandResult {
    stdout: """
      == Feedback on a.txt ==
      Closest meter: iambic dimeter (0 departures)

      Line 1
        you    x   /     x   /
               The sun   has set/
        meter  x   /   | x   /

      """,
  }
}

fn refusal(exit_code: u8, message: Str) -> CommandResult {
  CommandResult { exit_code, stderr: "stress-marks: {message}\n" }
}

test "a mistake in the teacher's files stops the run before anything is printed" with scenarios {
  files: Files = [
    ("poem", sonnet),
    ("meters", iambic),
    ("ann", ann),
    ("empty", "# Nothing yet"),
    ("bad", "meter a: x/\nallow b: /? at 1"),
  ]

  expect run("empty meters ann", files) == refusal(1, "empty: there's no verse in it")
  expect run("poem empty ann", files) == refusal(1, "empty: there are no meters in it")
  expect run("poem bad ann", files)
    == refusal(1, "bad:2: a foot needs one or more beats, with / for strong and x for weak")
}

test "no file is counted twice" with scenarios {
  files: Files = [("poem", sonnet), ("meters", iambic), ("ann", ann)]
  expect run("poem meters ann ./ann", files)
    == refusal(1, "./ann: this file was already given, as ann")
  expect run("poem meters ann poem", files)
    == refusal(1, "poem: this file was already given, as poem")
}

test "an old report isn't counted as a student" with scenarios {
  report = """
    == Feedback on a.txt ==
    Closest meter: iambic dimeter (0 departures)
    Lines with no stresses marked: 2

    Line 1
      you    x   /     x   /
             The sun   has set
      meter  x   /   | x   /

    """
  files: Files = [
    ("poem", dusk),
    ("meters", dimeter),
    ("a.txt", " x   /   x   /\nThe sun has set\n"),
    ("report.txt", report),
  ]

  expect run("poem meters a.txt report.txt", files)
    == refusal(1, "report.txt: it's this command's own output, and not a reading")
}

test "whatever the command prints, it refuses to read back as a reading" with scenarios {
  readings = each("ann", "blank", "ann ben")
  options = each("", "--only feedback", "--only class", "--key key", "--key key --only scores")
  printed = run("poem meters {readings} {options}", [
    ("poem", sonnet),
    ("meters", iambic),
    ("ann", ann),
    ("ben", ben),
    ("blank", ""),
    ("key", ann),
  ])

  // An editor may have saved it again, with a byte-order mark and other line endings.
  saved = each(printed.stdout, "\u{feff}" + printed.stdout.replace("\n", "\r\n"))
  expect run("poem meters {each("out", "ann out ben --only class", "ann --key out")}", [
    ("poem", sonnet),
    ("meters", iambic),
    ("ann", ann),
    ("ben", ben),
    ("out", saved),
  ]) == refusal(1, "out: it's this command's own output, and not a reading")
}

test "a student may have a heading like the command's, or quote one further down" with scenarios {
  heading = each(
    "== Feedback welcome ==",
    "Class copy of Cy",
    "Cy\n== Feedback on cy ==",
    "reading,matched",
    "{scores.header},notes",
    "Cy\n{scores.header}",
  )
  files: Files = [("poem", sonnet), ("meters", iambic), ("ben", ben), ("cy", "{heading}\n{ann}")]
  expect run("poem meters cy ben --only class", files) == CommandResult { stdout: class_text }
}

test "a key that marks no syllable is refused" with scenarios {
  files: Files = [
    ("poem", sonnet),
    ("meters", iambic),
    ("ann", ann),
    ("key", each("", "Shall I compare", "       |\nShall I compare")),
  ]

  expect run("poem meters ann --key key", files) == refusal(1, "key: the key marks no syllable")
}

test "a key is refused for whatever the class would be warned of, and I'm told why" with scenarios {
  row = "The marks in row 3 of your file weren't counted:"
  line = "Line 2 of the poem:"
  (rest, reason) = each(
    ("?", "{row} there's no verse right below them."),
    ("?\nThe bird is still", "{row} \"The bird is still\" isn't a line of the poem."),
    ("?\nThe sun has set", "{row} you had already marked that line."),
    ("w s w s", "{row} most of that row isn't marks. Type / for strong and x for weak."),
    (
      "?   -\nThe birds are still",
      "{line} The character in column 5 isn't a mark, and wasn't counted.",
    ),
    (
      "?   / maybe\nThe birds are still",
      "{line} Your remark from column 7 on wasn't read for marks.",
    ),
    (
      "The birds / are still",
      "{line} Slashes inside a line aren't marks or bars, and weren't counted.",
    ),
    (
      "{" ".repeat(29)}?\nThe birds are still",
      "{line} The ? mark in column 30 wasn't counted: it has no free syllable in reach.",
    ),
  )

  files: Files = [
    ("poem", dusk),
    ("meters", dimeter),
    ("a.txt", ""),
    ("key", " x   /\nThe sun has set\n{rest}"),
  ]

  expect run("poem meters a.txt --key key", files)
    == refusal(1, "key: some of the key can't be counted. {reason}")
}

test "a key whose marks are below its lines is told so, and not that it has none" with scenarios {
  files: Files = [
    ("poem", sonnet),
    ("meters", iambic),
    ("ann", ann),
    ("key", "Shall I compare\n?     ?"),
  ]

  expect run("poem meters ann --key key", files).stderr.contains("seem to be below their line")
}

test "the key has the same slip as the readings" with scenarios {
  files: Files = [("poem", sonnet), ("meters", iambic), ("ann", ann), ("ben", ben)]
  expect run("poem meters ann --key ben", files).exit_code == 0
  expect run("poem meters ann --key ben --slip 0", files).exit_code == 1
}

test "the key can't be another of the files, or be missing" with scenarios {
  other = each("poem", "meters", "ann")
  files: Files = [("poem", sonnet), ("meters", iambic), ("ann", ann)]
  expect run("poem meters ann --key ./{other}", files)
    == refusal(1, "./{other}: this file was already given, as {other}")
  expect run("poem meters ann --key dee", files) == refusal(2, "dee: no such file or folder")
}

test "a reading that can't be read isn't left out of the counts" with scenarios {
  with_files([("poem", sonnet), ("meters", iambic), ("ann", ann)], () => {
    write_file("cy", [0xff, 0xfe])
    expect run_command("poem meters ann dee") == refusal(2, "dee: no such file or folder")
    expect run_command("poem meters ann cy") == refusal(2, "cy: it isn't UTF-8 text")
    expect run_command("poem meters").exit_code == 2
  })
}

test "a student's file can't control the terminal" with scenarios {
  files: Files = [("poem", sonnet), ("meters", iambic), ("cy", "x /\n\u{1b}[2Jhello")]
  expect run("poem meters cy", files).stdout.contains("\"\u{fffd}[2Jhello\" isn't a line")
}

test "a reader that goes away ends the tool with 141" with scenarios {
  with_files([("poem", sonnet), ("meters", iambic), ("ann", ann)], () => {
    process = start_command("poem meters ann")
    process.close_output()
    expect process.wait_for_exit(1m) == 141
  })
}

// Puts some text into one of the three files.
test "damaged input doesn't crash or hang the program" (position: u16, damage: Text) {
  var texts: List<Text> = [sonnet, iambic, ann]
  edit damaged = texts[each(0..3)]
  damaged.insert(Int(position) % damaged.size, damage)
  _ = tasks.isolated(limits: tasks.Limits { cpu: :total(10s), memory: 1 << 28 }, () => {
    teacher_copy = poem.parse(texts[0]) else return 0
    supplied = meters.parse(texts[1]) catch _ { return 0 }
    if supplied.is_empty() { return 0 }
    student = reading.parse(texts[2], teacher_copy, 2)
    rows =
      feedback.write("ann", teacher_copy, student, ranking.rank(teacher_copy, student, supplied))
    rows.size + class_copy.write(teacher_copy, [student]).size
  })
}

const couplet = """
  Shall I com-pare thee to a sum-mer's day?
  Thou art more love-ly and more tem-per-ate:

  """

const pentameter = """
  meter iambic pentameter: x/ | x/ | x/ | x/ | x/
    allow reversed first foot: /x at first

  """

test "bars are compared where my key has them, even in lines that a student skipped"
    with scenarios {
  key = """
    ?     ?|x  /   |x    x |x / |x     /
    Shall I compare thee to a summer's day?
    x    /  |x    /  |x  /  |x    / |x  /
    Thou art more lovely and more temperate:

    """
  typed_ann = """
    x     /|x  /   |/    x |x /  x    |/
    Shall I compare thee to a summer's day?

    """
  typed_ben = """
    /     x x  /    x    x  x /  x     /
    Shall I compare thee to a summer's day?
    x    /  |x    /  |x  /  |x    / |x  /
    Thou art more lovely and more temperate:

    """
  files: Files = [
    ("poem", couplet),
    ("meters", pentameter),
    ("key.txt", key),
    ("ann.txt", typed_ann),
    ("ben.txt", typed_ben),
    ("cy.txt", "Cy Reyes\n"),
  ]

  expect run("poem meters ann.txt ben.txt cy.txt --key key.txt --only feedback", files)
    == CommandResult {
      stdout: """
        == Feedback on ann.txt ==
        Against the key: 9 of 20 matched, 1 differed, 10 unmarked, 6 differences in bars
        Closest meter: iambic pentameter (2 departures, 2 differences in bars)
        Lines with no stresses marked: 2

        Line 1
          you    x     / | x    /    | /    x  | x /      x     | /
                 Shall I   com- pare   thee to   a sum-   mer's   day?
          meter  x     / | x    /    | x    /  | x /    | x       /
          key    ?     ? | x    /    | x    x  | x /    | x       /
          - You heard "thee" (syllable 5) as strong, where the key is weak.
          - Your bars differ from the key's in 2 places.
          - You heard "thee" (syllable 5) as strong, where the meter is weak.
          - You heard "to" (syllable 6) as weak, where the meter is strong.
          - Your bars differ from the meter's in 2 places.

        == Feedback on ben.txt ==
        Against the key: 20 of 20 matched, 0 differed, 0 unmarked, 4 differences in bars
        Closest meter: iambic pentameter (1 departure, 1 allowed variation)

        Line 1
          you    /     x   x    /      x    x    x /      x     /
                 Shall I   com- pare   thee to   a sum-   mer's day?
          meter  /     x | x    /    | x    /  | x /    | x     /
          key    ?     ? | x    /    | x    x  | x /    | x     /
          - Your bars differ from the key's in 4 places.
          - Foot 1 is an allowed variation: reversed first foot.
          - You heard "to" (syllable 6) as weak, where the meter is strong.

        Line 2
          you    x    /   | x    /     | x  /   | x    /    | x    /
                 Thou art   more love-   ly and   more tem-   per- ate:
          meter  x    /   | x    /     | x  /   | x    /    | x    /
          key    x    /   | x    /     | x  /   | x    /    | x    /

        == Feedback on cy.txt ==
        Against the key: 0 of 20 matched, 0 differed, 20 unmarked, 8 differences in bars
        No stresses were found, so there's no closest meter.

        """,
    }
}

test "the feedback and the class copy are both checked against my key" with scenarios {
  key = """
    ?     ? x  /    x    x  x /  x     /
    Shall I compare thee to a summer's day?
    ?    ?   x    /   x  x   x    /  x  ?
    Thou art more lovely and more temperate:

    """
  typed_ann = """
    x     / x  /    x    /  x /  x     /
    Shall I compare thee to a summer's day?
    x    /   x    /   x  /   x    /  x  /
    Thou art more lovely and more temperate:

    """
  typed_ben = """
    /     x x  /    x    /  x /  x     /
    Shall I compare thee to a summer's day?
    /    x   x    /   x  x   x    /  x
    Thou art more lovely and more temperate:

    """
  files: Files = [
    ("poem", couplet),
    ("meters", pentameter),
    ("key.txt", key),
    ("ann.txt", typed_ann),
    ("ben.txt", typed_ben),
  ]

  expect run("poem meters ann.txt ben.txt --key key.txt", files) == CommandResult {
    stdout: """
      == Feedback on ann.txt ==
      Against the key: 18 of 20 matched, 2 differed, 0 unmarked
      Closest meter: iambic pentameter (0 departures)

      Line 1
        you    x     /   x    /      x    /    x /      x     /
               Shall I   com- pare   thee to   a sum-   mer's day?
        meter  x     / | x    /    | x    /  | x /    | x     /
        key    ?     ?   x    /      x    x    x /      x     /
        - You heard "to" (syllable 6) as strong, where the key is weak.

      Line 2
        you    x    /     x    /       x  /     x    /      x    /
               Thou art   more love-   ly and   more tem-   per- ate:
        meter  x    /   | x    /     | x  /   | x    /    | x    /
        key    ?    ?     x    /       x  x     x    /      x    ?
        - You heard "and" (syllable 6) as strong, where the key is weak.

      == Feedback on ben.txt ==
      Against the key: 18 of 20 matched, 1 differed, 1 unmarked
      Closest meter: iambic pentameter (1 departure, 2 allowed variations)

      Line 1
        you    /     x   x    /      x    /    x /      x     /
               Shall I   com- pare   thee to   a sum-   mer's day?
        meter  /     x | x    /    | x    /  | x /    | x     /
        key    ?     ?   x    /      x    x    x /      x     /
        - You heard "to" (syllable 6) as strong, where the key is weak.
        - Foot 1 is an allowed variation: reversed first foot.

      Line 2
        you    /    x     x    /       x  x     x    /      x    .
               Thou art   more love-   ly and   more tem-   per- ate:
        meter  /    x   | x    /     | x  /   | x    /    | x    /
        key    ?    ?     x    /       x  x     x    /      x    ?
        - Foot 1 is an allowed variation: reversed first foot.
        - You heard "and" (syllable 6) as weak, where the meter is strong.
        - You left 1 syllable unmarked.

      == Class copy of 2 readings ==
      5 disputed syllables, most disputed first:
        Line 1, "Shall" (syllable 1): 1 strong, 1 weak
        Line 1, "I" (syllable 2): 1 strong, 1 weak
        Line 2, "Thou" (syllable 1): 1 strong, 1 weak
        Line 2, "art" (syllable 2): 1 strong, 1 weak
        Line 2, "and" (syllable 6): 1 strong, 1 weak
      1 syllable mostly heard against the key:
        Line 1, "to" (syllable 6): 2 strong, 0 weak

      Line 1
        class     ?       ?   x    /    x    /  x /    x     /
                  [Shall] [I] com- pare thee to a sum- mer's day?
        strong    1       1   0    2    0    2  0 2    0     2
        weak      1       1   2    0    2    0  2 0    2     0
        unmarked  0       0   0    0    0    0  0 0    0     0
        key       ?       ?   x    /    x    x  x /    x     /

      Line 2
        class     ?      ?     x    /     x  ?     x    /    x    /
                  [Thou] [art] more love- ly [and] more tem- per- ate:
        strong    1      1     0    2     0  1     0    2    0    1
        weak      1      1     2    0     2  1     2    0    2    0
        unmarked  0      0     0    0     0  0     0    0    0    1
        key       ?      ?     x    /     x  x     x    /    x    ?

      """,
  }
}

test "the syllables that most of the class got wrong come first" with scenarios {
  key = """
            x  /    x    x    /  x     ?
    Shall I compare thee to a summer's day?

    """
  typed_ann = """
    x     / /  x    x    /  x /  x     /
    Shall I compare thee to a summer's day?
    x    /   x    /   x  /   x    /  x  /
    Thou art more lovely and more temperate:

    """
  typed_ben = """
    x     / /  x    /    /  x /  x     /
    Shall I compare thee to a summer's day?

    """
  typed_cy = """
    x     / x  /    ?    /  x /  x     x
    Shall I compare thee to a summer's day?

    """
  files: Files = [
    ("poem", couplet),
    ("meters", pentameter),
    ("key.txt", key),
    ("ann.txt", typed_ann),
    ("ben.txt", typed_ben),
    ("cy.txt", typed_cy),
  ]

  expect run("poem meters ann.txt ben.txt cy.txt --key key.txt --only class", files)
    == CommandResult {
      stdout: """
        == Class copy of 3 readings ==
        Some marks in 1 reading weren't counted. The feedback says why.
        4 disputed syllables, most disputed first:
          Line 1, "com" (syllable 3): 2 strong, 1 weak
          Line 1, "pare" (syllable 4): 1 strong, 2 weak
          Line 1, "thee" (syllable 5): 1 strong, 1 weak
          Line 1, "day" (syllable 10): 2 strong, 1 weak
        3 syllables mostly heard against the key:
          Line 1, "to" (syllable 6): 3 strong, 0 weak
          Line 1, "com" (syllable 3): 2 strong, 1 weak
          Line 1, "pare" (syllable 4): 1 strong, 2 weak

        Line 1
          class     x     / ?      ?      ?      /  x /    x     ?
                    Shall I [com-] [pare] [thee] to a sum- mer's [day?]
          strong    0     3 2      1      1      3  0 3    0     2
          weak      3     0 1      2      1      0  3 0    3     1
          unmarked  0     0 0      0      1      0  0 0    0     0
          key       .     . x      /      x      x  . /    x     ?

        Line 2
          class     x    /   x    /     x  /   x    /    x    /
                    Thou art more love- ly and more tem- per- ate:
          strong    0    1   0    1     0  1   0    1    0    1
          weak      1    0   1    0     1  0   1    0    1    0
          unmarked  2    2   2    2     2  2   2    2    2    2

        """,
    }
}

test "the scores have a row for each reading, with quotes where they're needed" with scenarios {
  key = """
    ?     ?|x  /   |x    x |x / |x     /
    Shall I compare thee to a summer's day?
    x    /   x    /   x  x   x    /  x  ?
    Thou art more lovely and more temperate:

    """
  typed_ann = """
    x     /|x  /   |x    / |x / |x     /
    Shall I compare thee to a summer's day?
    x    /  |x    /  |x  /  |x    / |x  /
    Thou art more lovely and more temperate:

    """
  typed_ben = """
    /     x x  /    x    x  x /  x     /
    Shall I compare thee to a summer's day?
    x    /   x    /   x  x   x    /  x  x
    Thou art more lovley and more temperate:

    """
  files: Files = [
    ("poem", couplet),
    (
      "meters",
      "meter iambic, five feet: x/ | x/ | x/ | x/ | x/\n  allow reversed first foot: /x at first\n",
    ),
    ("key.txt", key),
    ("Okafor, Ann.txt", typed_ann),
    ("ben \"b\".txt", typed_ben),
    ("cy.txt", ""),
  ]

  expect run(
    "poem meters 'Okafor, Ann.txt' 'ben \"b\".txt' cy.txt --key key.txt --only scores",
    files,
  )
    == CommandResult {
      stdout: """
        reading,matched,differed,unmarked,bar differences,closest meter,uncounted marks
        "Okafor, Ann.txt",18,2,0,0,"iambic, five feet",no
        "ben ""b"".txt",10,0,10,4,"iambic, five feet",yes
        cy.txt,0,0,20,4,,no

        """,
    }
}

test "the scores need a key" with scenarios {
  files: Files = [("poem", sonnet), ("meters", iambic), ("ann", ann)]
  expect run("poem meters {each("ann", "dee")} --only scores", files)
    == refusal(2, "--key is needed for --only scores (see --help)")
}

test "the scores name the meter that the feedback names first" with scenarios {
  files: Files = [
    ("poem", sonnet),
    ("ann", ann),
    ("ben", ben),
    ("three", "meter far: /x | /x\nmeter near: x/ | x/\nmeter tied: x/ | x/"),
  ]

  expect run("poem three ann --key ben --only scores", files).stdout
    == "{scores.header}\nann,2,2,0,0,near,no\n"
}

test "old scores aren't counted as a student, even without a key" with scenarios {
  header = "reading,matched,differed,unmarked,bar differences,closest meter,uncounted marks"
  files: Files = [
    ("poem", sonnet),
    ("meters", iambic),
    ("ann", ann),
    ("scores.txt", header + each("", "\nann.txt,18,2,0,0,iambic pentameter,no\n")),
  ]

  expect run("poem meters ann scores.txt", files)
    == refusal(1, "scores.txt: it's this command's own output, and not a reading")
}

const tyger = """
  Ty-ger, Ty-ger, burn-ing bright,
  In the for-ests of the night;
  What im-mor-tal hand or eye
  Could frame thy fear-ful sym-me-try?

  """

const tetrameters = """
  meter trochaic tetrameter: /x | /x | /x | /x
    allow dropped last beat: / at last
  meter iambic tetrameter: x/ | x/ | x/ | x/

  """

// Ann marks the whole poem, and Ben just its last two lines.
const tyger_ann = """
  / x   |/ x   |/   x  |/
  Tyger, Tyger, burning bright,
  /  x  |/  x   |/  x  |/
  In the forests of the night;
  /    x|/  x  |/    x |/
  What immortal hand or eye
  x     /    |x   /  |x   / |x /
  Could frame thy fearful symmetry?

  """

const tyger_ben = """
  x    x /  x   /    x  /
  What immortal hand or eye
  x     /     x   /   x   /  x x
  Could frame thy fearful symmetry?

  """

// Cy has a stray mark in line 1 and a remark in line 2, and Di misspells line 1.
const tyger_cy = """
  / /    / x    /   x   /            x
  Tyger, Tyger, burning bright,
  x  x   /  x    x  x   /     unsure
  In the forests of the night;
  /    x /  x   /    x  /
  What immortal hand or eye

  """

const tyger_di = """
  / x    / x    /   x   /
  Tiger, Tiger, burning bright,
  x  x   /  x    x  x   /
  In the forests of the night;

  """

test "the feedback and the class copy cover only the set lines" with scenarios {
  files: Files = [
    ("poem", tyger),
    ("meters", tetrameters),
    ("ann.txt", tyger_ann),
    ("ben.txt", tyger_ben),
    ("cy.txt", tyger_cy),
  ]

  expect run("poem meters ann.txt ben.txt cy.txt --lines 3-4", files) == CommandResult {
    stdout: """
      == Feedback on ann.txt ==
      Closest meter: iambic tetrameter (1 departure, 6 differences in bars)
      Next closest: trochaic tetrameter (1 departure, 6 differences in bars, 2 allowed variations)

      Line 3
        you    /      x   | /      x   | /      x  | /
               What   im-   mor-   tal   hand   or   eye
        meter  /    | x     /    | x     /    | x    /
        - Foot 1 has no syllable for a weak beat.
        - Your bars differ from the meter's in 6 places.

      Line 4
        you    x     /     | x   /     | x   /    | x   /
               Could frame   thy fear-   ful sym-   me- try?
        meter  x     /     | x   /     | x   /    | x   /

      == Feedback on ben.txt ==
      Closest meter: iambic tetrameter (2 departures)
      Next closest: trochaic tetrameter (3 departures, 1 allowed variation)

      Line 3
        you    x      x   /      x   /      x  /
               What   im- mor-   tal hand   or eye
        meter  x    | x   /    | x   /    | x  /
        - Foot 1 has no syllable for a strong beat.

      Line 4
        you    x     /       x   /       x   /      x   x
               Could frame   thy fear-   ful sym-   me- try?
        meter  x     /     | x   /     | x   /    | x   /
        - You heard "try" (syllable 8) as weak, where the meter is strong.

      == Feedback on cy.txt ==
      Closest meter: trochaic tetrameter (0 departures, 1 allowed variation)
      Next closest: iambic tetrameter (1 departure)
      Lines with no stresses marked: 4

      Line 3
        you    /    x     /    x     /    x    /
               What im-   mor- tal   hand or   eye
        meter  /    x   | /    x   | /    x  | /
        - Foot 4 is an allowed variation: dropped last beat.

      == Class copy of 3 readings ==
      2 disputed syllables, most disputed first:
        Line 3, "What" (syllable 1): 2 strong, 1 weak
        Line 4, "try" (syllable 8): 1 strong, 1 weak

      Line 3
        class     ?      x   /    x   /    x  /
                  [What] im- mor- tal hand or eye
        strong    2      0   3    0   3    0  3
        weak      1      3   0    3   0    3  0
        unmarked  0      0   0    0   0    0  0

      Line 4
        class     x     /     x   /     x   /    x   ?
                  Could frame thy fear- ful sym- me- [try?]
        strong    0     2     0   2     0   2    0   1
        weak      2     0     2   0     2   0    2   1
        unmarked  1     1     1   1     1   1    1   1

      """,
  }
}

test "I'm told if no stresses were found in the set lines, and of a lost row anywhere"
    with scenarios {
  files: Files = [
    ("poem", tyger),
    ("meters", tetrameters),
    ("ben.txt", tyger_ben),
    ("cy.txt", tyger_cy),
    ("di.txt", tyger_di),
  ]

  expect run("poem meters ben.txt cy.txt di.txt --lines 2 --only feedback", files)
    == CommandResult {
      stdout: """
        == Feedback on ben.txt ==
        No stresses were found, so there's no closest meter.
        The marks in row 1 of your file weren't counted: they went to line 3, which wasn't set.
        The marks in row 3 of your file weren't counted: they went to line 4, which wasn't set.

        == Feedback on cy.txt ==
        Closest meter: trochaic tetrameter (2 departures, 1 allowed variation)
        Next closest: iambic tetrameter (2 departures)

        Line 2
          you    x  x     /    x      x  x     /
                 In the   for- ests   of the   night;
          meter  /  x   | /    x    | /  x   | /
          - You heard "In" (syllable 1) as weak, where the meter is strong.
          - You heard "of" (syllable 5) as weak, where the meter is strong.
          - Foot 4 is an allowed variation: dropped last beat.
          - Your remark from column 29 on wasn't read for marks.

        == Feedback on di.txt ==
        Closest meter: trochaic tetrameter (2 departures, 1 allowed variation)
        Next closest: iambic tetrameter (2 departures)
        The marks in row 1 of your file weren't counted: "Tiger, Tiger, burning bright," isn't a line of the poem.

        Line 2
          you    x  x     /    x      x  x     /
                 In the   for- ests   of the   night;
          meter  /  x   | /    x    | /  x   | /
          - You heard "In" (syllable 1) as weak, where the meter is strong.
          - You heard "of" (syllable 5) as weak, where the meter is strong.
          - Foot 4 is an allowed variation: dropped last beat.

        """,
    }
}

test "--lines takes only a number or a rising range, from 1" with scenarios {
  range = each(
    "3-2",
    "1,3",
    "0",
    "0-2",
    "1-0",
    "",
    "-",
    "3-",
    "-3",
    "1-2-3",
    "1--2",
    "+3",
    "1-+3",
    " 3",
    "1 - 3",
    "1–3",
    "1..3",
    "two",
    "9".repeat(30),
  )
  files: Files = [("poem", tyger), ("meters", tetrameters), ("ann.txt", tyger_ann)]
  printed = run("poem meters ann.txt --lines '{range}'", files)
  expect printed.exit_code == 2 and printed.stdout == "" and printed.stderr.contains("--lines")
}

test "--lines can't go past the poem's last line" with scenarios {
  files: Files = [
    ("poem", tyger),
    ("meters", tetrameters),
    ("ann.txt", tyger_ann),
    ("ben.txt", tyger_ben),
  ]

  expect run("poem {each("meters", "ben.txt")} ann.txt --lines {each("3-5", "5", "9-99")}", files)
    == refusal(2, "--lines goes past the poem's last line, 4")
}

test "a set line keeps its number and its place in its stanza" with scenarios {
  files: Files = [
    ("ballad", "# Title\na b c d\ne f\n\ng h i j\nk l"),
    ("two", "meter even: x/ | x/\nmeter ballad: x/ | x/ ; x/"),
    ("cy", "x /\nk l"),
  ]

  expect run("ballad two cy --lines 4 --only feedback", files).stdout == """
    == Feedback on cy ==
    Closest meter: ballad (0 departures)
    Next closest: even (2 departures)

    Line 4
      you    x /
             k l
      meter  x /

    """
}

const tyger_key = """
  / x   |/ x   |/   x  |/
  Tyger, Tyger, burning bright,
  x  x  |/  x   |?  x  |/
  In the forests of the night;
  ?    x|/  x  |/    x |/
  What immortal hand or eye
  x     /    |x   /  |x   / |x x
  Could frame thy fearful symmetry?

  """

test "only the set lines are judged against my key" with scenarios {
  files: Files = [
    ("poem", tyger),
    ("meters", tetrameters),
    ("ann.txt", tyger_ann),
    ("ben.txt", tyger_ben),
    ("key.txt", tyger_key),
  ]

  expect run("poem meters ann.txt ben.txt --lines 4 --key key.txt", files) == CommandResult {
    stdout: """
      == Feedback on ann.txt ==
      Against the key: 7 of 8 matched, 1 differed, 0 unmarked
      Closest meter: iambic tetrameter (0 departures)
      Next closest: trochaic tetrameter (1 departure, 6 differences in bars, 1 allowed variation)

      Line 4
        you    x     /     | x   /     | x   /    | x   /
               Could frame   thy fear-   ful sym-   me- try?
        meter  x     /     | x   /     | x   /    | x   /
        key    x     /     | x   /     | x   /    | x   x
        - You heard "try" (syllable 8) as strong, where the key is weak.

      == Feedback on ben.txt ==
      Against the key: 8 of 8 matched, 0 differed, 0 unmarked, 3 differences in bars
      Closest meter: iambic tetrameter (1 departure)
      Next closest: trochaic tetrameter (2 departures)

      Line 4
        you    x     /       x   /       x   /      x   x
               Could frame   thy fear-   ful sym-   me- try?
        meter  x     /     | x   /     | x   /    | x   /
        key    x     /     | x   /     | x   /    | x   x
        - Your bars differ from the key's in 3 places.
        - You heard "try" (syllable 8) as weak, where the meter is strong.

      == Class copy of 2 readings ==
      1 disputed syllable, most disputed first:
        Line 4, "try" (syllable 8): 1 strong, 1 weak
      No syllable was mostly heard against the key.

      Line 4
        class     x     /       x   /       x   /      x   ?
                  Could frame   thy fear-   ful sym-   me- [try?]
        strong    0     2       0   2       0   2      0   1
        weak      2     0       2   0       2   0      2   1
        unmarked  0     0       0   0       0   0      0   0
        key       x     /     | x   /     | x   /    | x   x

      """,
  }
}

test "a stray mark outside the set lines isn't held against a student or my key" with scenarios {
  files: Files = [
    ("poem", tyger),
    ("meters", tetrameters),
    ("ann.txt", tyger_ann),
    ("ben.txt", tyger_ben),
    ("cy.txt", tyger_cy),
    ("di.txt", tyger_di),
    ("key.txt", tyger_key.replace("|/\nTyger", "|/            x\nTyger")),
  ]

  command = "poem meters ann.txt ben.txt cy.txt di.txt --key key.txt --only scores"
  expect run("{command} --lines 3-4", files) == CommandResult {
    stdout: """
      reading,matched,differed,unmarked,bar differences,closest meter,uncounted marks
      ann.txt,14,1,0,0,iambic tetrameter,no
      ben.txt,15,0,0,6,iambic tetrameter,no
      cy.txt,7,0,8,6,trochaic tetrameter,no
      di.txt,0,0,15,6,,yes

      """,
  }

  expect run("{command} --lines 1-3", files).stderr.contains("Line 1 of the poem: The weak mark")
}

test "a key is refused if it marks no syllable in the set lines" with scenarios {
  files: Files = [
    ("poem", tyger),
    ("meters", tetrameters),
    ("ann.txt", tyger_ann),
    ("key.txt", tyger_key.lines()[..4].join("\n")),
  ]

  expect run("poem meters ann.txt --lines 3-4 --key key.txt", files)
    == refusal(1, "key.txt: the key marks no syllable in the set lines")
}

test "a key may have nothing but question marks in the set lines" with scenarios {
  files: Files = [
    ("poem", tyger),
    ("meters", tetrameters),
    ("ann.txt", tyger_ann),
    ("key.txt", tyger_key.replace("?    x|/  x  |/    x |/", "?")),
  ]

  expect run("poem meters ann.txt --lines 3 --key key.txt", files).exit_code == 0
}

test "a key is refused for a whole row that can't be used, wherever it is" with scenarios {
  files: Files = [
    ("poem", tyger),
    ("meters", tetrameters),
    ("ann.txt", tyger_ann),
    ("key.txt", tyger_key.replace("Tyger", "Tiger")),
  ]

  printed = run("poem meters ann.txt --lines 3-4 --key key.txt", files)
  expect printed.exit_code == 1 and printed.stderr.contains("The marks in row 1 of your file")
}

test "setting all of the lines prints just what leaving out --lines does" with scenarios {
  options = each("", "--key key.txt", "--key key.txt --only scores")
  files: Files = [
    ("poem", tyger),
    ("meters", tetrameters),
    ("ann.txt", tyger_ann),
    ("ben.txt", tyger_ben),
    ("cy.txt", tyger_cy),
    ("di.txt", tyger_di),
    ("key.txt", each(tyger_key, tyger_cy, "")),
  ]

  command = "poem meters ann.txt ben.txt cy.txt di.txt {options}"
  expect run("{command} --lines 1-4", files) == run(command, files)
}

const three_meters = """
  meter iambic tetrameter: x/ | x/ | x/ | x/
  meter trochaic trimeter: /x | /x | /x
    allow dropped last beat: / at last
  meter iambic pentameter: x/ | x/ | x/ | x/ | x/

  """

fn scored(rows: [Str]) -> CommandResult {
  CommandResult { stdout: "{scores.header}\n{rows.join("\n")}\n" }
}

test "a typo in an unmarked line doesn't draw my marks back from its next copy" with scenarios {
  woods = """
    The woods are love-ly, dark and deep,
    But I have prom-is-es to keep,
    And miles to go be-fore I sleep,
    And miles to go be-fore I sleep.

    """
  key = """
    The woods are lovely, dark and deep,
    But I have promises to keep,
    And miles to go before I sleep,
     x   /    x  /  x  /   x  /
    And miles to go before I sleep.

    """

  files: Files = [
    ("poem", woods),
    ("meters", three_meters),
    ("ann.txt", key.replace("before I sleep,", "befor I sleep,")),
    ("ben.txt", key.replace("keep,\nAnd miles", "keep,\nAnd mlies")),
    ("key.txt", key),
  ]

  expect run("poem meters ann.txt ben.txt --lines 4 --key key.txt --only scores", files)
    == scored(["ann.txt,8,0,0,0,iambic tetrameter,no", "ben.txt,8,0,0,0,iambic tetrameter,no"])
}

test "a typo in an unmarked line doesn't draw my marks on from its last copy" with scenarios {
  blues = """
    I woke up cold and all a-lone,
    I woke up cold and all a-lone,
    And now I want to get back home.

    """
  key = """
    x /    x  /    x   /   x /
    I woke up cold and all alone,
    I woke up cold and all alone,
    And now I want to get back home.

    """

  files: Files = [
    ("poem", blues),
    ("meters", three_meters),
    ("ann.txt", key.replace("alone,\nAnd", "alome,\nAnd")),
    ("key.txt", key),
  ]

  expect run("poem meters ann.txt --key key.txt --only scores", files)
    == scored(["ann.txt,8,0,0,0,iambic tetrameter,no"])
}

const poison_tree = """
  I was an-gry with my friend;
  I told my wrath, my wrath did end.
  I was an-gry with my foe:
  I told it not, my wrath did grow.

  """

// Only line 2 is marked.
const poison_key = """
  I was angry with my friend;
  x  /   x   /     x   /    x   /
  I told my wrath, my wrath did end.
  I was angry with my foe:
  I told it not, my wrath did grow.

  """

test "a quotation in a credit, a comment, a misspelled line or a title is ordinary text"
    with scenarios {
  files: Files = [
    ("poem", poison_tree),
    ("meters", three_meters),
    ("ann.txt", "{poison_key}'A Poison Tree', William Blake\n"),
    ("ben.txt", "{poison_key.replace("/", "'")}'I' could be weak too.\n"),
    ("cy.txt", poison_key.replace("grow.", "gro.'")),
    ("di.txt", "'O Tree!'\n\n{poison_key}"),
    ("key.txt", "‘A Poison Tree’\n\n{poison_key}"),
  ]

  expect run(
    "poem meters ann.txt ben.txt cy.txt di.txt --lines 2 --key key.txt --only scores",
    files,
  )
    == scored([
      "ann.txt,8,0,0,0,iambic tetrameter,no",
      "ben.txt,8,0,0,0,iambic tetrameter,no",
      "cy.txt,8,0,0,0,iambic tetrameter,no",
      "di.txt,8,0,0,0,iambic tetrameter,no",
    ])
}

test "a title in quotation marks doesn't stress the line below it" with scenarios {
  files: Files = [
    ("poem", poison_tree),
    ("meters", three_meters),
    ("ann.txt", "‘A Poison Tree’\n{poison_key}"),
  ]

  expect run("poem meters ann.txt --only feedback", files) == CommandResult {
    stdout: """
      == Feedback on ann.txt ==
      Closest meter: iambic tetrameter (0 departures)
      Next closest: trochaic trimeter (2 departures)
      Lines with no stresses marked: 1, 3-4

      Line 2
        you    x /      x  /        x  /       x   /
               I told   my wrath,   my wrath   did end.
        meter  x /    | x  /      | x  /     | x   /

      """,
  }
}

const boat_song = """
  The sun has set
  Sing it loud and clear
  Row the boat a-shore
  Sing it loud and clear
  Row the boat a-shore
  The moon is up

  """

const marked_chorus = """
   /   x   /    x   /
  Sing it loud and clear
   /   x   /   x  /
  Row the boat ashore

  """

test "I'm told if all of my marks went to a copy of the chorus that wasn't set" with scenarios {
  pasted = "Sing it loud and clear\nRow the boat ashore\n"
  files: Files = [
    ("poem", boat_song),
    ("meters", three_meters),
    ("ann.txt", "{pasted}\n{marked_chorus}"),
    ("ben.txt", pasted),
  ]

  expect run("poem meters ann.txt ben.txt --lines 2-3 --only feedback", files) == CommandResult {
    stdout: """
      == Feedback on ann.txt ==
      No stresses were found, so there's no closest meter.
      The marks in row 4 of your file weren't counted: they went to line 4, which wasn't set.
      The marks in row 6 of your file weren't counted: they went to line 5, which wasn't set.

      == Feedback on ben.txt ==
      No stresses were found, so there's no closest meter.

      """,
  }
}

test "marks on other lines set off the warnings just if the set lines have no stress"
    with scenarios {
  marks = "x  /   x   /     x   /    x   /\n"
  unmarked = poison_key.replace(marks, "")
  files: Files = [
    ("poem", poison_tree),
    ("meters", three_meters),
    ("ann.txt", unmarked.replace("end.\n", "end.\n{marks}")),
    ("ben.txt", "/ x   /  x  /    x  /\n{poison_key}"),
    ("cy.txt", unmarked),
    ("key.txt", poison_key),
  ]

  expect run("poem meters ann.txt ben.txt cy.txt --lines 2 --key key.txt --only scores", files)
    == scored([
      "ann.txt,0,0,8,0,,yes",
      "ben.txt,8,0,0,0,iambic tetrameter,no",
      "cy.txt,0,0,8,0,,no",
    ])
  expect run("poem meters ann.txt ben.txt cy.txt --lines 2 --only class", files).stdout.lines()[1]
    == "Some marks in 1 reading weren't counted. The feedback says why."
}

test "any line of the poem may be my title, above just the set lines" with scenarios {
  files: Files = [
    ("poem", boat_song),
    ("meters", three_meters),
    ("ann.txt", "Row the Boat Ashore\n\n{marked_chorus}"),
    ("ben.txt", "Sing It Loud and Clear\n\n{marked_chorus}"),
    ("cy.txt", "The Sun Has Set\n\n{marked_chorus}"),
    ("key.txt", marked_chorus),
  ]

  expect run("poem meters ann.txt ben.txt cy.txt --lines 2-3 --key key.txt --only scores", files)
    == scored([
      "ann.txt,10,0,0,0,trochaic trimeter,no",
      "ben.txt,10,0,0,0,trochaic trimeter,no",
      "cy.txt,10,0,0,0,trochaic trimeter,no",
    ])
}

test "the teacher's pause isn't my bar, unless I add bars of my own to the line" with scenarios {
  verse = "To err is human, || to forgive divine.\n"
  key = "x  /  |x  /|x       / |x  /   |x /\n{verse}"
  files: Files = [
    ("poem", "To err is hu-man, || to for-give di-vine.\n"),
    ("meters", three_meters),
    ("ann.txt", key),
    ("ben.txt", "x  /   x  / x       /  x  /    x /\n{verse}"),
    ("cy.txt", "x  /  |x  /|x    |  / |x  /   |x /\n{verse}"),
    (
      "di.txt",
      "x  /     x  /  x       /    x  /      x /\nTo err | is hu|man, || to | forgive | divine.\n",
    ),
    ("ed.txt", "x  /  |x  /|x    / |x  /   |x /\nTo err is human, to forgive divine.\n"),
    ("key.txt", key),
  ]

  expect run("poem meters ann.txt ben.txt cy.txt di.txt ed.txt --key key.txt --only scores", files)
    == scored([
      "ann.txt,10,0,0,0,iambic pentameter,no",
      "ben.txt,10,0,0,4,iambic pentameter,no",
      "cy.txt,10,0,0,1,iambic pentameter,no",
      "di.txt,10,0,0,1,iambic pentameter,no",
      "ed.txt,10,0,0,0,iambic pentameter,no",
    ])
}

const dimeter = "meter iambic dimeter: x/ | x/\n"

test "my lines may come in any order, and keep their places in their stanzas" with scenarios {
  mariner = """
    # The Ancient Mariner
    The sun came up up-on the left,
    Out of the sea came he!

    And he shone bright, and on the right
    Went down in-to the sea.

    """
  ballad_meters = """
    meter long meter: x/ | x/ | x/ | x/
    meter ballad: x/ | x/ | x/ | x/ ; x/ | x/ | x/
      allow reversed foot: /x at first
    meter common meter: x/ | x/ | x/ | x/ ; x/ | x/ | x/
      allow trochee: /x at 1

    """
  typed = """
    x    /    x /  x   /
    Went down into the sea.
    /   x  x   /   x    /
    Out of the sea came he!

    """

  files: Files = [("poem", mariner), ("meters", ballad_meters), ("ann.txt", typed)]
  expect run("poem meters ann.txt --only feedback", files) == CommandResult {
    stdout: """
      == Feedback on ann.txt ==
      Closest meter: ballad (0 departures, 1 allowed variation)
      Just as close: common meter
      Next closest: long meter (4 departures)
      Lines with no stresses marked: 1, 3

      Line 2
        you    /   x    x   /     x    /
               Out of   the sea   came he!
        meter  /   x  | x   /   | x    /
        - Foot 1 is an allowed variation: reversed foot.

      Line 4
        you    x    /      x   /    x   /
               Went down   in- to   the sea.
        meter  x    /    | x   /  | x   /

      """,
  }
}

test "with no slip, a mark beside its syllable is lost, and a tab reaches column 9" with scenarios {
  typed = "\t u  '  u    '\r\n        The sun has set\r\n"
  files: Files = [("poem", "The sun has set\n"), ("meters", dimeter), ("ann.txt", typed)]
  expect run("poem meters ann.txt --slip 0 --only feedback", files) == CommandResult {
    stdout: """
      == Feedback on ann.txt ==
      Closest meter: iambic dimeter (0 departures)

      Line 1
        you    x   /     .   /
               The sun   has set
        meter  x   /   | x   /
        - You left 1 syllable unmarked.
        - The weak mark in column 16 wasn't counted: it has no free syllable in reach.

      """,
  }
}

test "I'm told of extra syllables and missing feet" with scenarios {
  verse = "The sun has set a-gain\nGood night\n"
  typed = "x  /    x   /   x /\nThe sun has set again\nx    /\nGood night\n"
  files: Files = [("poem", verse), ("meters", dimeter), ("ann.txt", typed)]
  expect run("poem meters ann.txt --only feedback", files) == CommandResult {
    stdout: """
      == Feedback on ann.txt ==
      Closest meter: iambic dimeter (4 departures)

      Line 1
        you    x   /     x   /   x  /
               The sun   has set a- gain
        meter  x   /   | x   /   +  +
        - The meter has no beat for "a" (syllable 5).
        - The meter has no beat for "gain" (syllable 6).
        - The strong mark in column 4 was moved to "sun" (syllable 2).

      Line 2
        you    x    /
               Good night
        meter  x    /
        - Foot 2 is missing.

      """,
  }
}

test "the rows that weren't counted are reported in the order of my file" with scenarios {
  typed = """
    w   s   w   s
    The sun has set
    x   /     -   /
    The birds are still
    /   x     x   /
    The birds are still
    -   -   -   /
    The sun has set

    """

  files: Files = [("poem", dusk), ("meters", dimeter), ("ann.txt", typed)]
  expect run("poem meters ann.txt --only feedback", files) == CommandResult {
    stdout: """
      == Feedback on ann.txt ==
      Closest meter: iambic dimeter (0 departures)
      Lines with no stresses marked: 1
      The marks in row 1 of your file weren't counted: most of that row isn't marks. Type / for strong and x for weak.
      The marks in row 5 of your file weren't counted: you had already marked that line.
      The marks in row 7 of your file weren't counted: most of that row isn't marks. Type / for strong and x for weak.

      Line 2
        you    x   /       .   /
               The birds   are still
        meter  x   /     | x   /
        - You left 1 syllable unmarked.
        - The character in column 11 isn't a mark, and wasn't counted.

      """,
  }
}

test "a title and a typo win over a spare row, and three wrong letters hold no place"
    with scenarios {
  marks = "x /    x  /    x   /   x /\n"
  (cold, home) = ("I woke up cold and all alone,\n", "And now I want to get back home.\n")
  files: Files = [
    ("poem", "I woke up cold and all a-lone,\n".repeat(2) + home),
    ("meters", "meter iambic tetrameter: x/ | x/ | x/ | x/\n"),
    ("ann.txt", "{cold}{marks}{cold}I woke up cold and all alome,\n{home}"),
    ("ben.txt", "{cold}{marks}{cold}{home}"),
    ("cy.txt", "{marks}{cold}I woke up cod and all alome,\n{home}"),
    ("di.txt", "{marks}{cold}I wok up cod and all alome,\n{home}"),
    ("key", "{marks}{cold}{cold}{home}"),
  ]

  expect run("poem meters ann.txt ben.txt cy.txt di.txt --key key --only scores", files) == scored([
    "ann.txt,8,0,0,0,iambic tetrameter,no",
    "ben.txt,0,0,8,0,iambic tetrameter,no",
    "cy.txt,8,0,0,0,iambic tetrameter,no",
    "di.txt,0,0,8,0,iambic tetrameter,no",
  ])
}

test "a retyped line, a number or a wrong line doesn't take the set line's place" with scenarios {
  marked = "x  /    x  /\nWe sail at dawn\n"
  files: Files = [
    ("poem", "Oh\nWe sail at dawn\nWe sail at dawn\n"),
    ("meters", dimeter),
    ("ann.txt", "Oh\nWe sail at dwn\n/  x    x  /\nWe sail at dawn\n{marked}"),
    ("ben.txt", "1\nOh\nWe sail at dawn\n2\n{marked}"),
    ("cy.txt", "Oh\nx  /    x  /\nOur ship is off\n{marked}"),
    ("key", marked),
  ]

  expect run("poem meters ann.txt ben.txt cy.txt --lines 3 --key key --only scores", files)
    == scored([
      "ann.txt,4,0,0,0,iambic dimeter,no",
      "ben.txt,4,0,0,0,iambic dimeter,no",
      "cy.txt,4,0,0,0,iambic dimeter,yes",
    ])
}

test "a variation at a foot that the meter doesn't have stops the run" with scenarios {
  typed = "x   /   x   /\nThe sun has set\n"
  files: Files = [
    ("poem", "The sun has set\n"),
    ("meters", "{dimeter}  allow spondee: // at 3\n"),
    ("ann", typed),
  ]

  expect run("poem meters ann", files) == refusal(
    1,
    "meters:2: after \"at\", expected first, last, any or the number of one of the meter's feet",
  )
}

test "a key with a remark after a full row of marks is refused" with scenarios {
  files: Files = [
    ("poem", "The sun has set\n"),
    ("meters", dimeter),
    ("ann", "x   /   x   /\nThe sun has set\n"),
    ("key", "?   /   x   /   probably\nThe sun has set\n"),
  ]

  reason = "Line 1 of the poem: Your remark from column 17 on wasn't read for marks."
  expect run("poem meters ann --key key", files)
    == refusal(1, "key: some of the key can't be counted. {reason}")
}
