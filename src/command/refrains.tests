// Which copy of a repeated line the command gives a student's marks to.
import server/scenarios { CommandResult }
import ../main { Files, run, scored }
import ./samples { dimeter, three_meters }

test "a typo in an unmarked line doesn't draw my marks back from its next copy" with scenarios {
  woods = """
    The woods are love-ly, dark and deep,
    But I have prom-is-es to keep,
    And miles to go be-fore I sleep,
    And miles to go be-fore I sleep.

    """
  key = """
    The woods are lovely, dark and deep,
    But I have promises to keep,
    And miles to go before I sleep,
     x   /    x  /  x  /   x  /
    And miles to go before I sleep.

    """

  files: Files = [
    ("poem", woods),
    ("meters", three_meters),
    ("ann.txt", key.replace("before I sleep,", "befor I sleep,")),
    ("ben.txt", key.replace("keep,\nAnd miles", "keep,\nAnd mlies")),
    ("key.txt", key),
  ]

  expect run("poem meters ann.txt ben.txt --lines 4 --key key.txt --only scores", files)
    == scored(["ann.txt,8,0,0,0,iambic tetrameter,no", "ben.txt,8,0,0,0,iambic tetrameter,no"])
}

test "a typo in an unmarked line doesn't draw my marks on from its last copy" with scenarios {
  blues = """
    I woke up cold and all a-lone,
    I woke up cold and all a-lone,
    And now I want to get back home.

    """
  key = """
    x /    x  /    x   /   x /
    I woke up cold and all alone,
    I woke up cold and all alone,
    And now I want to get back home.

    """

  files: Files = [
    ("poem", blues),
    ("meters", three_meters),
    ("ann.txt", key.replace("alone,\nAnd", "alome,\nAnd")),
    ("key.txt", key),
  ]

  expect run("poem meters ann.txt --key key.txt --only scores", files)
    == scored(["ann.txt,8,0,0,0,iambic tetrameter,no"])
}

test "a title and a typo win over a spare row, and three wrong letters hold no place"
    with scenarios {
  marks = "x /    x  /    x   /   x /\n"
  (cold, home) = ("I woke up cold and all alone,\n", "And now I want to get back home.\n")
  files: Files = [
    ("poem", "I woke up cold and all a-lone,\n".repeat(2) + home),
    ("meters", "meter iambic tetrameter: x/ | x/ | x/ | x/\n"),
    ("ann.txt", "{cold}{marks}{cold}I woke up cold and all alome,\n{home}"),
    ("ben.txt", "{cold}{marks}{cold}{home}"),
    ("cy.txt", "{marks}{cold}I woke up cod and all alome,\n{home}"),
    ("di.txt", "{marks}{cold}I wok up cod and all alome,\n{home}"),
    ("key", "{marks}{cold}{cold}{home}"),
  ]

  expect run("poem meters ann.txt ben.txt cy.txt di.txt --key key --only scores", files) == scored([
    "ann.txt,8,0,0,0,iambic tetrameter,no",
    "ben.txt,0,0,8,0,iambic tetrameter,no",
    "cy.txt,8,0,0,0,iambic tetrameter,no",
    "di.txt,0,0,8,0,iambic tetrameter,no",
  ])
}

test "a retyped line, a number or a wrong line doesn't take the set line's place" with scenarios {
  marked = "x  /    x  /\nWe sail at dawn\n"
  files: Files = [
    ("poem", "Oh\nWe sail at dawn\nWe sail at dawn\n"),
    ("meters", dimeter),
    ("ann.txt", "Oh\nWe sail at dwn\n/  x    x  /\nWe sail at dawn\n{marked}"),
    ("ben.txt", "1\nOh\nWe sail at dawn\n2\n{marked}"),
    ("cy.txt", "Oh\nx  /    x  /\nOur ship is off\n{marked}"),
    ("key", marked),
  ]

  expect run("poem meters ann.txt ben.txt cy.txt --lines 3 --key key --only scores", files)
    == scored([
      "ann.txt,4,0,0,0,iambic dimeter,no",
      "ben.txt,4,0,0,0,iambic dimeter,no",
      "cy.txt,4,0,0,0,iambic dimeter,yes",
    ])
}

const boat_song = """
  The sun has set
  Sing it loud and clear
  Row the boat a-shore
  Sing it loud and clear
  Row the boat a-shore
  The moon is up

  """

const marked_chorus = """
   /   x   /    x   /
  Sing it loud and clear
   /   x   /   x  /
  Row the boat ashore

  """

test "any line of the poem may be my title, above just the set lines" with scenarios {
  files: Files = [
    ("poem", boat_song),
    ("meters", three_meters),
    ("ann.txt", "Row the Boat Ashore\n\n{marked_chorus}"),
    ("ben.txt", "Sing It Loud and Clear\n\n{marked_chorus}"),
    ("cy.txt", "The Sun Has Set\n\n{marked_chorus}"),
    ("key.txt", marked_chorus),
  ]

  expect run("poem meters ann.txt ben.txt cy.txt --lines 2-3 --key key.txt --only scores", files)
    == scored([
      "ann.txt,10,0,0,0,trochaic trimeter,no",
      "ben.txt,10,0,0,0,trochaic trimeter,no",
      "cy.txt,10,0,0,0,trochaic trimeter,no",
    ])
}

test "I'm told if all of my marks went to a copy of the chorus that wasn't set" with scenarios {
  pasted = "Sing it loud and clear\nRow the boat ashore\n"
  files: Files = [
    ("poem", boat_song),
    ("meters", three_meters),
    ("ann.txt", "{pasted}\n{marked_chorus}"),
    ("ben.txt", pasted),
  ]

  expect run("poem meters ann.txt ben.txt --lines 2-3 --only feedback", files) == CommandResult {
    stdout: """
      == Feedback on ann.txt ==
      No stresses were found, so there's no closest meter.
      The marks in row 4 of your file weren't counted: they went to line 4, which wasn't set.
      The marks in row 6 of your file weren't counted: they went to line 5, which wasn't set.

      == Feedback on ben.txt ==
      No stresses were found, so there's no closest meter.

      """,
  }
}
