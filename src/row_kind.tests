import ./fixtures { heard, reading_of }
import ./notation { written }
import ./skipped_row { SkippedRow }

test "a name or a title is ignored" {
  text = "Ann Xu\n=======\n\nx   /\nThe woods are lovely"
  expect heard(text) == "x/... .... ...."
  expect reading_of(text).skipped == []
}

test "a line is found whichever apostrophe or case it's typed in" {
  (teacher, student) =
    each(("sum-merʼs", "summer's"), ("sum-mer's", "summerʼs"), ("Stra-ße", "STRASSE"))
  expect heard("/    x\n{student}", teacher) == "/x"
}

test "one wrong character doesn't lose the rest of a row" {
  reading = reading_of("x   ?     x   /\nThe woods are lovely")
  expect written(reading.lines[0].heard) == "x.x/."
  expect reading.lines[0].unknown == [4]
}

test "a row that's half marks is used" {
  expect heard("-   /     -   /\nThe woods are lovely") == "././. .... ...."
}

test "a row that's less than half marks is reported, and not counted" {
  row = each(
    "-   /     -   /  -",
    "o   '     o",
    "da  /     da",
    "--uu--",
    "oo/oo/",
    "Sx Sx S",
    "da/ da/ da/",
  )
  text = "{row}\n{each("The woods are lovely", "The wood is lovely", "")}"
  expect heard(text) == "..... .... ...."
  expect reading_of(text).skipped == [SkippedRow { row_number: 1, reason: :unreadable_marks }]
}

test "the x's, u's, apostrophes and slashes of ordinary text aren't reported as marks" {
  heading = each("Ann Xu", "'Tis a summer's day", "Due 1/8/2027", "The woods are luvly", "- - -")
  expect reading_of("{heading}\nThe woods are lovely").skipped == []
}

test "a heading that repeats some characters isn't taken for another notation" {
  heading = each("Anna Banks", "11-11-2011", "=-=-=-=-=", "* * * * *", "Part III", "Tyger Tyger")
  expect reading_of("{heading}\nThe woods are lovely").skipped == []
}

test "a row with another letter for its weak beats is reported, though its pieces are words" {
  expect reading_of("{each("o' o'", "x'x'o'")}\nThe woods are lovely").skipped
    == [SkippedRow { row_number: 1, reason: :unreadable_marks }]
}

test "a row with a word is reported if its marks are too few or all weak" {
  row = each("x   x   unsure", "-   -   /  unsure", "| unsure /", "unsure x /", "Xu Yu")
  text = "{row}\nThe woods are lovely"
  expect heard(text) == "..... .... ...."
  expect reading_of(text).skipped == [SkippedRow { row_number: 1, reason: :unreadable_marks }]
}

test "a question mark is a mark in the key alone" {
  text = "?   ?    |?   /\nThe woods are lovely?"
  expect written(reading_of(text, author: :teacher).lines[0].heard) == "??|?/."
  expect not reading_of(text, author: :teacher).has_uncounted_marks()
  expect heard(text) == "..... .... ...." and reading_of(text).has_uncounted_marks()
}

test "the key's question marks aren't lost in a row that can't be counted" {
  text = "{each("--?--", "? unsure", "- ? - - ?")}\nThe woods are lovely"
  expect reading_of(text, author: :teacher).skipped
    == [SkippedRow { row_number: 1, reason: :unreadable_marks }]
}

test "the key may have a title that asks a question" {
  expect reading_of("Whose woods?\n\n?\nThe woods are lovely", author: :teacher).skipped == []
}

type SignChar = Int where 33 <= it <= 123  // Any visible ASCII that comes before the bar.
type Sign = List<SignChar> where 1 <= it.size <= 3

test "whichever two signs I use for the beats, they're counted or I'm told that they weren't" (
  weak: Sign,
  strong: Sign,
  more_beats: List<(Bool, Bool)>,
) {
  // One character over and over can't be told from a divider, such as "- - -".
  if Set.of(weak + strong).size < 2 { return }
  signs = [weak, strong].map(sign => sign.map(code => "{Char(u8(code))}").join(""))
  var row = "{signs[0]} {signs[1]} {signs[0]} {signs[1]}"
  for (is_strong, has_bar) in more_beats {
    row.add(if has_bar { " | " } else { " " })
    row.add(signs[if is_strong { 1 } else { 0 }])
  }

  reading = reading_of("{row}\nThe woods are lovely")
  counted = reading.lines[0].heard.count(each => each.stress() is not none)
  expect counted >= 4 + more_beats.size or reading.has_uncounted_marks()
}
