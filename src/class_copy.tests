import ./fixtures { poem_of }

fn class_copy_of(mark_rows: [Text]) -> List<Text> {
  teacher_copy = poem_of("Shall I com-pare thee?")
  write(
    teacher_copy,
    mark_rows.map(row => reading.parse("{row}\nShall I compare thee", teacher_copy, 2)),
  )
}

test "disputed syllables are listed and bracketed" {
  expect class_copy_of(["x     /  x  /", "x     x  x  /", "x     x  x", "/     /  x"]).join("\n")
    == """
      == Class copy of 4 readings ==
      2 disputed syllables, most disputed first:
        Line 1, "I" (syllable 2): 2 strong, 2 weak
        Line 1, "Shall" (syllable 1): 1 strong, 3 weak

      Line 1
        class     ?       ?   x    /    .
                  [Shall] [I] com- pare thee?
        strong    1       2   0    2    0
        weak      3       2   4    0    0
        unmarked  0       0   0    2    4
      """
}

test "the copy says when marks weren't counted" {
  expect class_copy_of(["/", each("/ ? x", "/\n", "                         /")])[1..3] == [
    "Some marks in 1 reading weren't counted. The feedback says why.",
    "No syllable is disputed.",
  ]
}

test "the printed counts and disputes are those of the marks that were typed" (
  class: List<[Beat?; 5]>,
) {
  rows = class_copy_of(class.map(marks => {
    typed = marks.map(mark => mark?.symbol else " ")
    "{typed[0]}     {typed[1]} {typed[2]}  {typed[3]}    {typed[4]}"
  }))

  [marks, verse, strong, weak, unmarked] = rows.last_items(5)
      .map(row => row.words().list().last_items(5).map(word => Text(word))) else {
    panic("five rows")
  }

  for at in 0..5 {
    heard = class.map(student => student[at])
    expect strong[at] == "{heard.count(mark => mark == :strong)}"
    expect weak[at] == "{heard.count(mark => mark == :weak)}"
    expect unmarked[at] == "{heard.count(mark => mark is none)}"

    is_disputed = heard.has(:strong) and heard.has(:weak)
    expect (marks[at] == "?") == is_disputed and verse[at].starts_with("[") == is_disputed
    expect rows.any(row => row.contains("(syllable {at + 1})")) == is_disputed
  }
}

test "a tie or a question mark isn't against the key, and the key's bars are drawn" {
  teacher_copy = poem_of("a b c")
  readings = ["x / x", "/ / x"].map(row => reading.parse("{row}\na b c", teacher_copy, 2))
  key = answer_key.parse("x ?|\na b c", teacher_copy, 2)
  expect write(teacher_copy, readings, key).join("\n") == """
    == Class copy of 2 readings ==
    1 disputed syllable, most disputed first:
      Line 1, "a" (syllable 1): 1 strong, 1 weak
    No syllable was mostly heard against the key.

    Line 1
      class     ?   /   x
                [a] b   c
      strong    1   2   0
      weak      1   0   2
      unmarked  0   0   0
      key       x   ? | .
    """
}
