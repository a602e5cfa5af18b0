// All that stops a run: the options, the files, the poem and meters, and then the key.
import server/scenarios { run_command, write_file }
import ../main { Files, refusal, run, with_files }
import ./samples {
  ann, ben, dimeter, dusk, iambic, sonnet, tetrameters, tyger, tyger_ann, tyger_ben, tyger_key,
}

test "the scores need a key" with scenarios {
  files: Files = [("poem", sonnet), ("meters", iambic), ("ann", ann)]
  expect run("poem meters {each("ann", "dee")} --only scores", files)
    == refusal(2, "--key is needed for --only scores (see --help)")
}

test "--lines takes only a number or a rising range, from 1" with scenarios {
  range = each(
    "3-2",
    "1,3",
    "0",
    "0-2",
    "1-0",
    "",
    "-",
    "3-",
    "-3",
    "1-2-3",
    "1--2",
    "+3",
    "1-+3",
    " 3",
    "1 - 3",
    "1–3",
    "1..3",
    "two",
    "9".repeat(30),
  )
  files: Files = [("poem", tyger), ("meters", tetrameters), ("ann.txt", tyger_ann)]
  printed = run("poem meters ann.txt --lines '{range}'", files)
  expect printed.exit_code == 2 and printed.stdout == "" and printed.stderr.contains("--lines")
}

test "--lines can't go past the poem's last line" with scenarios {
  files: Files = [
    ("poem", tyger),
    ("meters", tetrameters),
    ("ann.txt", tyger_ann),
    ("ben.txt", tyger_ben),
  ]

  expect run("poem {each("meters", "ben.txt")} ann.txt --lines {each("3-5", "5", "9-99")}", files)
    == refusal(2, "--lines goes past the poem's last line, 4")
}

test "a reading that can't be read isn't left out of the counts" with scenarios {
  with_files([("poem", sonnet), ("meters", iambic), ("ann", ann)], () => {
    write_file("cy", [0xff, 0xfe])
    expect run_command("poem meters ann dee") == refusal(2, "dee: no such file or folder")
    expect run_command("poem meters ann cy") == refusal(2, "cy: it isn't UTF-8 text")
    expect run_command("poem meters").exit_code == 2
  })
}

test "no file is counted twice" with scenarios {
  files: Files = [("poem", sonnet), ("meters", iambic), ("ann", ann)]
  expect run("poem meters ann ./ann", files)
    == refusal(1, "./ann: this file was already given, as ann")
  expect run("poem meters ann poem", files)
    == refusal(1, "poem: this file was already given, as poem")
}

test "the key can't be another of the files, or be missing" with scenarios {
  other = each("poem", "meters", "ann")
  files: Files = [("poem", sonnet), ("meters", iambic), ("ann", ann)]
  expect run("poem meters ann --key ./{other}", files)
    == refusal(1, "./{other}: this file was already given, as {other}")
  expect run("poem meters ann --key dee", files) == refusal(2, "dee: no such file or folder")
}

test "an old report isn't counted as a student" with scenarios {
  report = """
    == Feedback on a.txt ==
    Closest meter: iambic dimeter (0 departures)
    Lines with no stresses marked: 2

    Line 1
      you    x   /     x   /
             The sun   has set
      meter  x   /   | x   /

    """
  files: Files = [
    ("poem", dusk),
    ("meters", dimeter),
    ("a.txt", " x   /   x   /\nThe sun has set\n"),
    ("report.txt", report),
  ]

  expect run("poem meters a.txt report.txt", files)
    == refusal(1, "report.txt: it's this command's own output, and not a reading")
}

test "old scores aren't counted as a student, even without a key" with scenarios {
  header = "reading,matched,differed,unmarked,bar differences,closest meter,uncounted marks"
  files: Files = [
    ("poem", sonnet),
    ("meters", iambic),
    ("ann", ann),
    ("scores.txt", header + each("", "\nann.txt,18,2,0,0,iambic pentameter,no\n")),
  ]

  expect run("poem meters ann scores.txt", files)
    == refusal(1, "scores.txt: it's this command's own output, and not a reading")
}

test "whatever the command prints, it refuses to read back as a reading" with scenarios {
  readings = each("ann", "blank", "ann ben")
  options = each("", "--only feedback", "--only class", "--key key", "--key key --only scores")
  printed = run("poem meters {readings} {options}", [
    ("poem", sonnet),
    ("meters", iambic),
    ("ann", ann),
    ("ben", ben),
    ("blank", ""),
    ("key", ann),
  ])

  // An editor may have saved it again, with a byte-order mark and other line endings.
  saved = each(printed.stdout, "\u{feff}" + printed.stdout.replace("\n", "\r\n"))
  expect run("poem meters {each("out", "ann out ben --only class", "ann --key out")}", [
    ("poem", sonnet),
    ("meters", iambic),
    ("ann", ann),
    ("ben", ben),
    ("out", saved),
  ]) == refusal(1, "out: it's this command's own output, and not a reading")
}

test "a mistake in the teacher's files stops the run before anything is printed" with scenarios {
  files: Files = [
    ("poem", sonnet),
    ("meters", iambic),
    ("ann", ann),
    ("empty", "# Nothing yet"),
    ("bad", "meter a: x/\nallow b: /? at 1"),
  ]

  expect run("empty meters ann", files) == refusal(1, "empty: there's no verse in it")
  expect run("poem empty ann", files) == refusal(1, "empty: there are no meters in it")
  expect run("poem bad ann", files)
    == refusal(1, "bad:2: a foot needs one or more beats, with / for strong and x for weak")
}

test "a variation at a foot that the meter doesn't have stops the run" with scenarios {
  typed = "x   /   x   /\nThe sun has set\n"
  files: Files = [
    ("poem", "The sun has set\n"),
    ("meters", "{dimeter}  allow spondee: // at 3\n"),
    ("ann", typed),
  ]

  expect run("poem meters ann", files) == refusal(
    1,
    "meters:2: after \"at\", expected first, last, any or the number of one of the meter's feet",
  )
}

test "a key that marks no syllable is refused" with scenarios {
  files: Files = [
    ("poem", sonnet),
    ("meters", iambic),
    ("ann", ann),
    ("key", each("", "Shall I compare", "       |\nShall I compare")),
  ]

  expect run("poem meters ann --key key", files) == refusal(1, "key: the key marks no syllable")
}

test "a key is refused if it marks no syllable in the set lines" with scenarios {
  files: Files = [
    ("poem", tyger),
    ("meters", tetrameters),
    ("ann.txt", tyger_ann),
    ("key.txt", tyger_key.lines()[..4].join("\n")),
  ]

  expect run("poem meters ann.txt --lines 3-4 --key key.txt", files)
    == refusal(1, "key.txt: the key marks no syllable in the set lines")
}

test "a key is refused for whatever the class would be warned of, and I'm told why" with scenarios {
  row = "The marks in row 3 of your file weren't counted:"
  line = "Line 2 of the poem:"
  (rest, reason) = each(
    ("?", "{row} there's no verse right below them."),
    ("?\nThe bird is still", "{row} \"The bird is still\" isn't a line of the poem."),
    ("?\nThe sun has set", "{row} you had already marked that line."),
    ("w s w s", "{row} most of that row isn't marks. Type / for strong and x for weak."),
    (
      "?   -\nThe birds are still",
      "{line} The character in column 5 isn't a mark, and wasn't counted.",
    ),
    (
      "?   / maybe\nThe birds are still",
      "{line} Your remark from column 7 on wasn't read for marks.",
    ),
    (
      "The birds / are still",
      "{line} Slashes inside a line aren't marks or bars, and weren't counted.",
    ),
    (
      "{" ".repeat(29)}?\nThe birds are still",
      "{line} The ? mark in column 30 wasn't counted: it has no free syllable in reach.",
    ),
  )

  files: Files = [
    ("poem", dusk),
    ("meters", dimeter),
    ("a.txt", ""),
    ("key", " x   /\nThe sun has set\n{rest}"),
  ]

  expect run("poem meters a.txt --key key", files)
    == refusal(1, "key: some of the key can't be counted. {reason}")
}

test "a key with a remark after a full row of marks is refused" with scenarios {
  files: Files = [
    ("poem", "The sun has set\n"),
    ("meters", dimeter),
    ("ann", "x   /   x   /\nThe sun has set\n"),
    ("key", "?   /   x   /   probably\nThe sun has set\n"),
  ]

  reason = "Line 1 of the poem: Your remark from column 17 on wasn't read for marks."
  expect run("poem meters ann --key key", files)
    == refusal(1, "key: some of the key can't be counted. {reason}")
}

test "a key whose marks are below its lines is told so, and not that it has none" with scenarios {
  files: Files = [
    ("poem", sonnet),
    ("meters", iambic),
    ("ann", ann),
    ("key", "Shall I compare\n?     ?"),
  ]

  expect run("poem meters ann --key key", files).stderr.contains("seem to be below their line")
}

test "a key is refused for a whole row that can't be used, wherever it is" with scenarios {
  files: Files = [
    ("poem", tyger),
    ("meters", tetrameters),
    ("ann.txt", tyger_ann),
    ("key.txt", tyger_key.replace("Tyger", "Tiger")),
  ]

  printed = run("poem meters ann.txt --lines 3-4 --key key.txt", files)
  expect printed.exit_code == 1 and printed.stderr.contains("The marks in row 1 of your file")
}

test "the key has the same slip as the readings" with scenarios {
  files: Files = [("poem", sonnet), ("meters", iambic), ("ann", ann), ("ben", ben)]
  expect run("poem meters ann --key ben", files).exit_code == 0
  expect run("poem meters ann --key ben --slip 0", files).exit_code == 1
}
