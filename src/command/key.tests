// What the command prints with a key: the feedback, the class copy and the scores.
import server/scenarios { CommandResult }
import ../main { Files, run }
import ../scores
import ./samples { ann, ben, sonnet }

const couplet = """
  Shall I com-pare thee to a sum-mer's day?
  Thou art more love-ly and more tem-per-ate:

  """

const pentameter = """
  meter iambic pentameter: x/ | x/ | x/ | x/ | x/
    allow reversed first foot: /x at first

  """

test "the feedback and the class copy are both checked against my key" with scenarios {
  key = """
    ?     ? x  /    x    x  x /  x     /
    Shall I compare thee to a summer's day?
    ?    ?   x    /   x  x   x    /  x  ?
    Thou art more lovely and more temperate:

    """
  typed_ann = """
    x     / x  /    x    /  x /  x     /
    Shall I compare thee to a summer's day?
    x    /   x    /   x  /   x    /  x  /
    Thou art more lovely and more temperate:

    """
  typed_ben = """
    /     x x  /    x    /  x /  x     /
    Shall I compare thee to a summer's day?
    /    x   x    /   x  x   x    /  x
    Thou art more lovely and more temperate:

    """
  files: Files = [
    ("poem", couplet),
    ("meters", pentameter),
    ("key.txt", key),
    ("ann.txt", typed_ann),
    ("ben.txt", typed_ben),
  ]

  expect run("poem meters ann.txt ben.txt --key key.txt", files) == CommandResult {
    stdout: """
      == Feedback on ann.txt ==
      Against the key: 18 of 20 matched, 2 differed, 0 unmarked
      Closest meter: iambic pentameter (0 departures)

      Line 1
        you    x     /   x    /      x    /    x /      x     /
               Shall I   com- pare   thee to   a sum-   mer's day?
        meter  x     / | x    /    | x    /  | x /    | x     /
        key    ?     ?   x    /      x    x    x /      x     /
        - You heard "to" (syllable 6) as strong, where the key is weak.

      Line 2
        you    x    /     x    /       x  /     x    /      x    /
               Thou art   more love-   ly and   more tem-   per- ate:
        meter  x    /   | x    /     | x  /   | x    /    | x    /
        key    ?    ?     x    /       x  x     x    /      x    ?
        - You heard "and" (syllable 6) as strong, where the key is weak.

      == Feedback on ben.txt ==
      Against the key: 18 of 20 matched, 1 differed, 1 unmarked
      Closest meter: iambic pentameter (1 departure, 2 allowed variations)

      Line 1
        you    /     x   x    /      x    /    x /      x     /
               Shall I   com- pare   thee to   a sum-   mer's day?
        meter  /     x | x    /    | x    /  | x /    | x     /
        key    ?     ?   x    /      x    x    x /      x     /
        - You heard "to" (syllable 6) as strong, where the key is weak.
        - Foot 1 is an allowed variation: reversed first foot.

      Line 2
        you    /    x     x    /       x  x     x    /      x    .
               Thou art   more love-   ly and   more tem-   per- ate:
        meter  /    x   | x    /     | x  /   | x    /    | x    /
        key    ?    ?     x    /       x  x     x    /      x    ?
        - Foot 1 is an allowed variation: reversed first foot.
        - You heard "and" (syllable 6) as weak, where the meter is strong.
        - You left 1 syllable unmarked.

      == Class copy of 2 readings ==
      5 disputed syllables, most disputed first:
        Line 1, "Shall" (syllable 1): 1 strong, 1 weak
        Line 1, "I" (syllable 2): 1 strong, 1 weak
        Line 2, "Thou" (syllable 1): 1 strong, 1 weak
        Line 2, "art" (syllable 2): 1 strong, 1 weak
        Line 2, "and" (syllable 6): 1 strong, 1 weak
      1 syllable mostly heard against the key:
        Line 1, "to" (syllable 6): 2 strong, 0 weak

      Line 1
        class     ?       ?   x    /    x    /  x /    x     /
                  [Shall] [I] com- pare thee to a sum- mer's day?
        strong    1       1   0    2    0    2  0 2    0     2
        weak      1       1   2    0    2    0  2 0    2     0
        unmarked  0       0   0    0    0    0  0 0    0     0
        key       ?       ?   x    /    x    x  x /    x     /

      Line 2
        class     ?      ?     x    /     x  ?     x    /    x    /
                  [Thou] [art] more love- ly [and] more tem- per- ate:
        strong    1      1     0    2     0  1     0    2    0    1
        weak      1      1     2    0     2  1     2    0    2    0
        unmarked  0      0     0    0     0  0     0    0    0    1
        key       ?      ?     x    /     x  x     x    /    x    ?

      """,
  }
}

test "bars are compared where my key has them, even in lines that a student skipped"
    with scenarios {
  key = """
    ?     ?|x  /   |x    x |x / |x     /
    Shall I compare thee to a summer's day?
    x    /  |x    /  |x  /  |x    / |x  /
    Thou art more lovely and more temperate:

    """
  typed_ann = """
    x     /|x  /   |/    x |x /  x    |/
    Shall I compare thee to a summer's day?

    """
  typed_ben = """
    /     x x  /    x    x  x /  x     /
    Shall I compare thee to a summer's day?
    x    /  |x    /  |x  /  |x    / |x  /
    Thou art more lovely and more temperate:

    """
  files: Files = [
    ("poem", couplet),
    ("meters", pentameter),
    ("key.txt", key),
    ("ann.txt", typed_ann),
    ("ben.txt", typed_ben),
    ("cy.txt", "Cy Reyes\n"),
  ]

  expect run("poem meters ann.txt ben.txt cy.txt --key key.txt --only feedback", files)
    == CommandResult {
      stdout: """
        == Feedback on ann.txt ==
        Against the key: 9 of 20 matched, 1 differed, 10 unmarked, 6 differences in bars
        Closest meter: iambic pentameter (2 departures, 2 differences in bars)
        Lines with no stresses marked: 2

        Line 1
          you    x     / | x    /    | /    x  | x /      x     | /
                 Shall I   com- pare   thee to   a sum-   mer's   day?
          meter  x     / | x    /    | x    /  | x /    | x       /
          key    ?     ? | x    /    | x    x  | x /    | x       /
          - You heard "thee" (syllable 5) as strong, where the key is weak.
          - Your bars differ from the key's in 2 places.
          - You heard "thee" (syllable 5) as strong, where the meter is weak.
          - You heard "to" (syllable 6) as weak, where the meter is strong.
          - Your bars differ from the meter's in 2 places.

        == Feedback on ben.txt ==
        Against the key: 20 of 20 matched, 0 differed, 0 unmarked, 4 differences in bars
        Closest meter: iambic pentameter (1 departure, 1 allowed variation)

        Line 1
          you    /     x   x    /      x    x    x /      x     /
                 Shall I   com- pare   thee to   a sum-   mer's day?
          meter  /     x | x    /    | x    /  | x /    | x     /
          key    ?     ? | x    /    | x    x  | x /    | x     /
          - Your bars differ from the key's in 4 places.
          - Foot 1 is an allowed variation: reversed first foot.
          - You heard "to" (syllable 6) as weak, where the meter is strong.

        Line 2
          you    x    /   | x    /     | x  /   | x    /    | x    /
                 Thou art   more love-   ly and   more tem-   per- ate:
          meter  x    /   | x    /     | x  /   | x    /    | x    /
          key    x    /   | x    /     | x  /   | x    /    | x    /

        == Feedback on cy.txt ==
        Against the key: 0 of 20 matched, 0 differed, 20 unmarked, 8 differences in bars
        No stresses were found, so there's no closest meter.

        """,
    }
}

test "the syllables that most of the class got wrong come first" with scenarios {
  key = """
            x  /    x    x    /  x     ?
    Shall I compare thee to a summer's day?

    """
  typed_ann = """
    x     / /  x    x    /  x /  x     /
    Shall I compare thee to a summer's day?
    x    /   x    /   x  /   x    /  x  /
    Thou art more lovely and more temperate:

    """
  typed_ben = """
    x     / /  x    /    /  x /  x     /
    Shall I compare thee to a summer's day?

    """
  typed_cy = """
    x     / x  /    ?    /  x /  x     x
    Shall I compare thee to a summer's day?

    """
  files: Files = [
    ("poem", couplet),
    ("meters", pentameter),
    ("key.txt", key),
    ("ann.txt", typed_ann),
    ("ben.txt", typed_ben),
    ("cy.txt", typed_cy),
  ]

  expect run("poem meters ann.txt ben.txt cy.txt --key key.txt --only class", files)
    == CommandResult {
      stdout: """
        == Class copy of 3 readings ==
        Some marks in 1 reading weren't counted. The feedback says why.
        4 disputed syllables, most disputed first:
          Line 1, "com" (syllable 3): 2 strong, 1 weak
          Line 1, "pare" (syllable 4): 1 strong, 2 weak
          Line 1, "thee" (syllable 5): 1 strong, 1 weak
          Line 1, "day" (syllable 10): 2 strong, 1 weak
        3 syllables mostly heard against the key:
          Line 1, "to" (syllable 6): 3 strong, 0 weak
          Line 1, "com" (syllable 3): 2 strong, 1 weak
          Line 1, "pare" (syllable 4): 1 strong, 2 weak

        Line 1
          class     x     / ?      ?      ?      /  x /    x     ?
                    Shall I [com-] [pare] [thee] to a sum- mer's [day?]
          strong    0     3 2      1      1      3  0 3    0     2
          weak      3     0 1      2      1      0  3 0    3     1
          unmarked  0     0 0      0      1      0  0 0    0     0
          key       .     . x      /      x      x  . /    x     ?

        Line 2
          class     x    /   x    /     x  /   x    /    x    /
                    Thou art more love- ly and more tem- per- ate:
          strong    0    1   0    1     0  1   0    1    0    1
          weak      1    0   1    0     1  0   1    0    1    0
          unmarked  2    2   2    2     2  2   2    2    2    2

        """,
    }
}

test "the scores have a row for each reading, with quotes where they're needed" with scenarios {
  key = """
    ?     ?|x  /   |x    x |x / |x     /
    Shall I compare thee to a summer's day?
    x    /   x    /   x  x   x    /  x  ?
    Thou art more lovely and more temperate:

    """
  typed_ann = """
    x     /|x  /   |x    / |x / |x     /
    Shall I compare thee to a summer's day?
    x    /  |x    /  |x  /  |x    / |x  /
    Thou art more lovely and more temperate:

    """
  typed_ben = """
    /     x x  /    x    x  x /  x     /
    Shall I compare thee to a summer's day?
    x    /   x    /   x  x   x    /  x  x
    Thou art more lovley and more temperate:

    """
  files: Files = [
    ("poem", couplet),
    (
      "meters",
      "meter iambic, five feet: x/ | x/ | x/ | x/ | x/\n  allow reversed first foot: /x at first\n",
    ),
    ("key.txt", key),
    ("Okafor, Ann.txt", typed_ann),
    ("ben \"b\".txt", typed_ben),
    ("cy.txt", ""),
  ]

  expect run(
    "poem meters 'Okafor, Ann.txt' 'ben \"b\".txt' cy.txt --key key.txt --only scores",
    files,
  )
    == CommandResult {
      stdout: """
        reading,matched,differed,unmarked,bar differences,closest meter,uncounted marks
        "Okafor, Ann.txt",18,2,0,0,"iambic, five feet",no
        "ben ""b"".txt",10,0,10,4,"iambic, five feet",yes
        cy.txt,0,0,20,4,,no

        """,
    }
}

test "the scores name the meter that the feedback names first" with scenarios {
  files: Files = [
    ("poem", sonnet),
    ("ann", ann),
    ("ben", ben),
    ("three", "meter far: /x | /x\nmeter near: x/ | x/\nmeter tied: x/ | x/"),
  ]

  expect run("poem three ann --key ben --only scores", files).stdout
    == "{scores.header}\nann,2,2,0,0,near,no\n"
}
