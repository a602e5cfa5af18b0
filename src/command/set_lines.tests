// What the command prints with --lines.
import server/scenarios { CommandResult }
import ../main { Files, run, scored }
import ./samples {
  poison_key, poison_tree, tetrameters, three_meters, tyger, tyger_ann, tyger_ben, tyger_cy,
  tyger_di, tyger_key,
}

test "the feedback and the class copy cover only the set lines" with scenarios {
  files: Files = [
    ("poem", tyger),
    ("meters", tetrameters),
    ("ann.txt", tyger_ann),
    ("ben.txt", tyger_ben),
    ("cy.txt", tyger_cy),
  ]

  expect run("poem meters ann.txt ben.txt cy.txt --lines 3-4", files) == CommandResult {
    stdout: """
      == Feedback on ann.txt ==
      Closest meter: iambic tetrameter (1 departure, 6 differences in bars)
      Next closest: trochaic tetrameter (1 departure, 6 differences in bars, 2 allowed variations)

      Line 3
        you    /      x   | /      x   | /      x  | /
               What   im-   mor-   tal   hand   or   eye
        meter  /    | x     /    | x     /    | x    /
        - Foot 1 has no syllable for a weak beat.
        - Your bars differ from the meter's in 6 places.

      Line 4
        you    x     /     | x   /     | x   /    | x   /
               Could frame   thy fear-   ful sym-   me- try?
        meter  x     /     | x   /     | x   /    | x   /

      == Feedback on ben.txt ==
      Closest meter: iambic tetrameter (2 departures)
      Next closest: trochaic tetrameter (3 departures, 1 allowed variation)

      Line 3
        you    x      x   /      x   /      x  /
               What   im- mor-   tal hand   or eye
        meter  x    | x   /    | x   /    | x  /
        - Foot 1 has no syllable for a strong beat.

      Line 4
        you    x     /       x   /       x   /      x   x
               Could frame   thy fear-   ful sym-   me- try?
        meter  x     /     | x   /     | x   /    | x   /
        - You heard "try" (syllable 8) as weak, where the meter is strong.

      == Feedback on cy.txt ==
      Closest meter: trochaic tetrameter (0 departures, 1 allowed variation)
      Next closest: iambic tetrameter (1 departure)
      Lines with no stresses marked: 4

      Line 3
        you    /    x     /    x     /    x    /
               What im-   mor- tal   hand or   eye
        meter  /    x   | /    x   | /    x  | /
        - Foot 4 is an allowed variation: dropped last beat.

      == Class copy of 3 readings ==
      2 disputed syllables, most disputed first:
        Line 3, "What" (syllable 1): 2 strong, 1 weak
        Line 4, "try" (syllable 8): 1 strong, 1 weak

      Line 3
        class     ?      x   /    x   /    x  /
                  [What] im- mor- tal hand or eye
        strong    2      0   3    0   3    0  3
        weak      1      3   0    3   0    3  0
        unmarked  0      0   0    0   0    0  0

      Line 4
        class     x     /     x   /     x   /    x   ?
                  Could frame thy fear- ful sym- me- [try?]
        strong    0     2     0   2     0   2    0   1
        weak      2     0     2   0     2   0    2   1
        unmarked  1     1     1   1     1   1    1   1

      """,
  }
}

test "a set line keeps its number and its place in its stanza" with scenarios {
  files: Files = [
    ("ballad", "# Title\na b c d\ne f\n\ng h i j\nk l"),
    ("two", "meter even: x/ | x/\nmeter ballad: x/ | x/ ; x/"),
    ("cy", "x /\nk l"),
  ]

  expect run("ballad two cy --lines 4 --only feedback", files).stdout == """
    == Feedback on cy ==
    Closest meter: ballad (0 departures)
    Next closest: even (2 departures)

    Line 4
      you    x /
             k l
      meter  x /

    """
}

test "setting all of the lines prints just what leaving out --lines does" with scenarios {
  options = each("", "--key key.txt", "--key key.txt --only scores")
  files: Files = [
    ("poem", tyger),
    ("meters", tetrameters),
    ("ann.txt", tyger_ann),
    ("ben.txt", tyger_ben),
    ("cy.txt", tyger_cy),
    ("di.txt", tyger_di),
    ("key.txt", each(tyger_key, tyger_cy, "")),
  ]

  command = "poem meters ann.txt ben.txt cy.txt di.txt {options}"
  expect run("{command} --lines 1-4", files) == run(command, files)
}

test "I'm told if no stresses were found in the set lines, and of a lost row anywhere"
    with scenarios {
  files: Files = [
    ("poem", tyger),
    ("meters", tetrameters),
    ("ben.txt", tyger_ben),
    ("cy.txt", tyger_cy),
    ("di.txt", tyger_di),
  ]

  expect run("poem meters ben.txt cy.txt di.txt --lines 2 --only feedback", files)
    == CommandResult {
      stdout: """
        == Feedback on ben.txt ==
        No stresses were found, so there's no closest meter.
        The marks in row 1 of your file weren't counted: they went to line 3, which wasn't set.
        The marks in row 3 of your file weren't counted: they went to line 4, which wasn't set.

        == Feedback on cy.txt ==
        Closest meter: trochaic tetrameter (2 departures, 1 allowed variation)
        Next closest: iambic tetrameter (2 departures)

        Line 2
          you    x  x     /    x      x  x     /
                 In the   for- ests   of the   night;
          meter  /  x   | /    x    | /  x   | /
          - You heard "In" (syllable 1) as weak, where the meter is strong.
          - You heard "of" (syllable 5) as weak, where the meter is strong.
          - Foot 4 is an allowed variation: dropped last beat.
          - Your remark from column 29 on wasn't read for marks.

        == Feedback on di.txt ==
        Closest meter: trochaic tetrameter (2 departures, 1 allowed variation)
        Next closest: iambic tetrameter (2 departures)
        The marks in row 1 of your file weren't counted: "Tiger, Tiger, burning bright," isn't a line of the poem.

        Line 2
          you    x  x     /    x      x  x     /
                 In the   for- ests   of the   night;
          meter  /  x   | /    x    | /  x   | /
          - You heard "In" (syllable 1) as weak, where the meter is strong.
          - You heard "of" (syllable 5) as weak, where the meter is strong.
          - Foot 4 is an allowed variation: dropped last beat.

        """,
    }
}

test "marks on other lines set off the warnings just if the set lines have no stress"
    with scenarios {
  marks = "x  /   x   /     x   /    x   /\n"
  unmarked = poison_key.replace(marks, "")
  files: Files = [
    ("poem", poison_tree),
    ("meters", three_meters),
    ("ann.txt", unmarked.replace("end.\n", "end.\n{marks}")),
    ("ben.txt", "/ x   /  x  /    x  /\n{poison_key}"),
    ("cy.txt", unmarked),
    ("key.txt", poison_key),
  ]

  expect run("poem meters ann.txt ben.txt cy.txt --lines 2 --key key.txt --only scores", files)
    == scored([
      "ann.txt,0,0,8,0,,yes",
      "ben.txt,8,0,0,0,iambic tetrameter,no",
      "cy.txt,0,0,8,0,,no",
    ])
  expect run("poem meters ann.txt ben.txt cy.txt --lines 2 --only class", files).stdout.lines()[1]
    == "Some marks in 1 reading weren't counted. The feedback says why."
}

test "only the set lines are judged against my key" with scenarios {
  files: Files = [
    ("poem", tyger),
    ("meters", tetrameters),
    ("ann.txt", tyger_ann),
    ("ben.txt", tyger_ben),
    ("key.txt", tyger_key),
  ]

  expect run("poem meters ann.txt ben.txt --lines 4 --key key.txt", files) == CommandResult {
    stdout: """
      == Feedback on ann.txt ==
      Against the key: 7 of 8 matched, 1 differed, 0 unmarked
      Closest meter: iambic tetrameter (0 departures)
      Next closest: trochaic tetrameter (1 departure, 6 differences in bars, 1 allowed variation)

      Line 4
        you    x     /     | x   /     | x   /    | x   /
               Could frame   thy fear-   ful sym-   me- try?
        meter  x     /     | x   /     | x   /    | x   /
        key    x     /     | x   /     | x   /    | x   x
        - You heard "try" (syllable 8) as strong, where the key is weak.

      == Feedback on ben.txt ==
      Against the key: 8 of 8 matched, 0 differed, 0 unmarked, 3 differences in bars
      Closest meter: iambic tetrameter (1 departure)
      Next closest: trochaic tetrameter (2 departures)

      Line 4
        you    x     /       x   /       x   /      x   x
               Could frame   thy fear-   ful sym-   me- try?
        meter  x     /     | x   /     | x   /    | x   /
        key    x     /     | x   /     | x   /    | x   x
        - Your bars differ from the key's in 3 places.
        - You heard "try" (syllable 8) as weak, where the meter is strong.

      == Class copy of 2 readings ==
      1 disputed syllable, most disputed first:
        Line 4, "try" (syllable 8): 1 strong, 1 weak
      No syllable was mostly heard against the key.

      Line 4
        class     x     /       x   /       x   /      x   ?
                  Could frame   thy fear-   ful sym-   me- [try?]
        strong    0     2       0   2       0   2      0   1
        weak      2     0       2   0       2   0      2   1
        unmarked  0     0       0   0       0   0      0   0
        key       x     /     | x   /     | x   /    | x   x

      """,
  }
}

test "a stray mark outside the set lines isn't held against a student or my key" with scenarios {
  files: Files = [
    ("poem", tyger),
    ("meters", tetrameters),
    ("ann.txt", tyger_ann),
    ("ben.txt", tyger_ben),
    ("cy.txt", tyger_cy),
    ("di.txt", tyger_di),
    ("key.txt", tyger_key.replace("|/\nTyger", "|/            x\nTyger")),
  ]

  command = "poem meters ann.txt ben.txt cy.txt di.txt --key key.txt --only scores"
  expect run("{command} --lines 3-4", files) == CommandResult {
    stdout: """
      reading,matched,differed,unmarked,bar differences,closest meter,uncounted marks
      ann.txt,14,1,0,0,iambic tetrameter,no
      ben.txt,15,0,0,6,iambic tetrameter,no
      cy.txt,7,0,8,6,trochaic tetrameter,no
      di.txt,0,0,15,6,,yes

      """,
  }

  expect run("{command} --lines 1-3", files).stderr.contains("Line 1 of the poem: The weak mark")
}

test "a key may have nothing but question marks in the set lines" with scenarios {
  files: Files = [
    ("poem", tyger),
    ("meters", tetrameters),
    ("ann.txt", tyger_ann),
    ("key.txt", tyger_key.replace("?    x|/  x  |/    x |/", "?")),
  ]

  expect run("poem meters ann.txt --lines 3 --key key.txt", files).exit_code == 0
}
