import ./fixtures { poem_of }
import ./notation { written }

fn scanned(marks: Str, verse: Str, divided: Str = "Shall I com-pare thee") -> Scansion {
  copy_of_poem = poem_of(divided)
  scan(MarkRow.of(marks), verse, copy_of_poem.lines[0], 2)
}

fn heard(marks: Str, verse: Str) -> Text { written(scanned(marks, verse).heard) }

test "columns come from the student's own copy of the line" {
  expect heard("  x   /  x  /", "Shall I compare thee") == "x/x/."
  expect heard("\tx      /\tx    /     x", "\tSHALL  i,\tcom-pare  thee!") == "x/x/x"
}

test "every way to type a mark is read" {
  expect MarkRow.of("/'‘’´xX×uU˘").marks.map(mark => mark.sign.symbol).join("") == "/////xxxxxx"
}

test "each kind of mark takes one column, so no two share one" {
  expect MarkRow.of("/'‘’´xX×uU˘/").marks.map(mark => mark.column) == List.filled_by(12, at => at)
}

test "a bar goes between the marks on each side of it" {
  expect heard("  x   /| x  /  | x", "Shall I compare thee") == "x/|x/|x"
  expect heard("x|      /x", "Shall I compare thee") == "x|/x.."
}

test "a bar with no marks beside it goes to the nearest gap" {
  expect heard("          |", "Shall I compare thee") == "...|.."
}

test "bars at the ends are dropped, and a double bar is one bar" {
  expect heard("| x   /||x  /    x |", "Shall I compare thee") == "x/|x/x"
}

test "bars may be typed in the verse" {
  expect heard("  x   /    x  /", "Shall I | compare | thee") == "x/|x/|."
}

test "moved marks, strays and unknown characters are all kept for the feedback" {
  expect scanned("     / /   ?           x", "Shall I compare thee") == Scansion {
    heard: [Heard { sign: :strong }, Heard { sign: :strong }, Heard {}, Heard {}, Heard {}],
    moves: [
      Move { mark: Mark { column: 5, sign: :strong }, syllable: 0 },
      Move { mark: Mark { column: 7, sign: :strong }, syllable: 1 },
    ],
    strays: [Mark { column: 23, sign: :weak }],
    unknown: [11],
  }
}

test "a ligature that spans two syllables can carry only one mark" {
  expect written(scanned(" /", "oﬀer", divided: "of-fer").heard) == "/."
}

test "any verse can be scanned against itself, and no mark is lost" (marks: Text, text: Text) {
  verse = text.replace("\n", " ")
  if poem.parse(verse) is none { return }
  scansion = scanned(marks, verse, divided: verse)
  expect scansion.heard.count(each => each.stress() is not none) + scansion.strays.size
    == MarkRow.of(marks).marks.size
}

table Gap | text: Str | has_bar: Bool {
  space   | " "       | false
  comma   | ", "      | false
  bar     | " | "     | true
  pause   | ", || "   | true
  tight   | "| "      | true
}

// There's a gap at each end too.
fn with_gaps(syllables: [Str; 3], gaps: [Gap; 4]) -> Text {
  List.filled_by(3, at => gaps[at].text + syllables[at]).join("") + gaps[3].text
}

test "my bars are those among my marks, and those in my verse unless they're all the teacher's" (
  teacher: [Gap; 4],
  student: [Gap; 4],
  among_marks: [Bool; 3],
) {
  verse = with_gaps(["AA", "BB", "CC"], student)
  var marks = "", expected = ""
  has_own = [0, 1, 2, 3].any(at => student[at].has_bar and not teacher[at].has_bar)
  for at, letter in "ABC".bytes {
    column = verse.find(letter) else panic("the verse has all three letters")
    marks = marks.pad_end(column) + if among_marks[at] { "|/" } else { "/" }
    has_bar = at > 0 and (among_marks[at] or has_own and student[at].has_bar)
    expected.add(if has_bar { "|/" } else { "/" })
  }

  expect written(scanned(marks, verse, with_gaps(["àa", "bb", "cc"], teacher)).heard) == expected
}
