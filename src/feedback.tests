import ./class_copy
import ./fixtures { poem_of }
import ./meters

const divided = """
  Ty-ger, ty-ger, burn-ing bright,
  In the for-ests of the night;
  What im-mor-tal hand or eye
  """

const trochaic = "meter trochaic: /x | /x | /x | /x\nallow cut short: / at last"
const iambic = "meter iambic: x/ | x/ | x/ | x/\nallow headless: / at first"

fn feedback_on(typed: Str, meter_file: Str) -> Text {
  teacher_copy = poem_of(divided)
  student = reading.parse(typed, teacher_copy, 2)
  write("ann", teacher_copy, student, ranking.rank(teacher_copy, student, meters.parse(meter_file)))
    .join("\n")
}

test "the student's stresses are shown as typed, above the meter's" {
  typed = """
    /  x | /  x |  /  x  |  /
    Tyger, tyger, burning bright
    x   x| /  x |  /       /
    In the forests of the night
    """

  expect feedback_on(typed, "{iambic}\n{trochaic}") == """
    == Feedback on ann ==
    Closest meter: trochaic (1 departure, 1 difference in bars, 2 allowed variations)
    Next closest: iambic (1 departure, 11 differences in bars, 1 allowed variation)
    Lines with no stresses marked: 3

    Line 1
      you    /   x    | /   x    | /     x   | /
             Ty- ger,   ty- ger,   burn- ing   bright,
      meter  /   x    | /   x    | /     x   | /
      - Foot 4 is an allowed variation: cut short.

    Line 2
      you    x  x   | /    x    | /  .     /
             In the   for- ests   of the   night;
      meter  /  x   | /    x    | /  x   | /
      - You heard "In" (syllable 1) as weak, where the meter is strong.
      - Foot 4 is an allowed variation: cut short.
      - Your bars differ from the meter's in 1 place.
      - You left 1 syllable unmarked.
    """
}

test "slips in typing are explained" {
  typed = """
    /    x ? x     /  x     /      x
    Tyger, tyger, burning bright
    / x
    In the forest
                                       /
    What immortal hand or eye
    /
    """

  expect feedback_on(typed, trochaic) == """
    == Feedback on ann ==
    Closest meter: trochaic (0 departures, 1 allowed variation)
    Lines with no stresses marked: 2-3
    The marks in row 3 of your file weren't counted: "In the forest" isn't a line of the poem.
    The marks in row 7 of your file weren't counted: there's no verse right below them.

    Line 1
      you    /   x      .   x      /     x     /
             Ty- ger,   ty- ger,   burn- ing   bright,
      meter  /   x    | /   x    | /     x   | /
      - Foot 4 is an allowed variation: cut short.
      - You left 1 syllable unmarked.
      - The weak mark in column 6 was moved to "ger" (syllable 2).
      - The weak mark in column 32 wasn't counted: it has no free syllable in reach.
      - The character in column 8 isn't a mark, and wasn't counted.

    Line 3
      - The strong mark in column 36 wasn't counted: it has no free syllable in reach.
    """
}

test "a tie between meters is reported" {
  text = feedback_on("/\nTyger tyger burning bright", "{iambic}\n{trochaic}")
  expect text.contains(
    "Closest meter: iambic (0 departures, 1 allowed variation)\nJust as close: trochaic\n"
  )
}

test "a line that's too long or too short for the meter says where" {
  typed = "/  x  /  x   /  x     /\nTyger tyger burning bright"
  expect feedback_on(typed, "meter three: /x|/x|/x").ends_with("""
      meter  /   x    | /   x    | /     x   +
      - The meter has no beat for "bright" (syllable 7).
    """)
  expect feedback_on(typed, "meter five: /x|/x|/x|/x|/x").ends_with("""
      - Foot 4 has no syllable for a weak beat.
      - Foot 5 is missing.
    """)
}

test "a reading with no marks gets no meter" {
  expect feedback_on("", trochaic)
    == "== Feedback on ann ==\nNo stresses were found, so there's no closest meter."
}

fn feedback_against(typed_key: Str, typed: Str) -> List<Text> {
  teacher_copy = poem_of(divided)
  student = reading.parse(typed, teacher_copy, 2)
  ranked = ranking.rank(teacher_copy, student, meters.parse(trochaic))
  write("ann", teacher_copy, student, ranked, answer_key.parse(typed_key, teacher_copy, 2))
}

test "my score comes right below the heading, and only speaks of bars if they differ" {
  (marks, score) = each(
    ("/  x | /  x |", "3 of 4 matched, 1 differed, 0 unmarked"),
    ("/  x | /", "3 of 4 matched, 0 differed, 1 unmarked, 1 difference in bars"),
    ("", "0 of 4 matched, 0 differed, 4 unmarked, 2 differences in bars"),
  )

  rows = feedback_against("/  x | ?  / |\n{typed_verse}", "{marks}\n{typed_verse}")
  expect rows[..2] == ["== Feedback on ann ==", "Against the key: {score}"]
}

test "a line that the key gives only bars gets its row, and one that it leaves out gets none" {
  typed = "/  x\n{typed_verse}\nx\nIn the forests of the night"
  expect feedback_against("     |\n{typed_verse}\n?\nWhat immortal hand or eye", typed).join("\n")
    == """
      == Feedback on ann ==
      Against the key: 0 of 1 matched, 0 differed, 1 unmarked, 1 difference in bars
      Closest meter: trochaic (1 departure, 2 allowed variations)
      Lines with no stresses marked: 3

      Line 1
        you    /   x      .   .      .     .     .
               Ty- ger,   ty- ger,   burn- ing   bright,
        meter  /   x    | /   x    | /     x   | /
        key    .   .    | .   .      .     .     .
        - Your bars differ from the key's in 1 place.
        - Foot 4 is an allowed variation: cut short.
        - You left 5 syllables unmarked.

      Line 2
        you    x  .     .    .      .  .     .
               In the   for- ests   of the   night;
        meter  /  x   | /    x    | /  x   | /
        - You heard "In" (syllable 1) as weak, where the meter is strong.
        - Foot 4 is an allowed variation: cut short.
        - You left 6 syllables unmarked.
      """
}

test "a line that isn't drawn keeps its notes, and gets none from the key" {
  rows = feedback_against("/  x |\n{typed_verse}", "|  ?        |\n{typed_verse}")
  expect rows[3..]
    == ["", "Line 1", "  - The character in column 4 isn't a mark, and wasn't counted."]
}

expect as_ranges([1, 3, 4, 5, 7, 8, 10]) == "1, 3-5, 7-8, 10"

// The tests below read the printed feedback as a student would, and compare it with what was typed.

const typed_verse = "Tyger, tyger, burning bright"
const syllable_names = ["Ty", "ger", "ty", "ger", "burn", "ing", "bright"]
const syllable_columns = [(0, 1), (2, 4), (7, 8), (9, 11), (14, 17), (18, 20), (22, 27)]

fn mentioned(syllable: Int) -> Text { "\"{syllable_names[syllable]}\" (syllable {syllable + 1})" }

// `yours` and `meter` have what's printed in each syllable's column, after a bar if it has one.
data Printed { closest: Text, yours: List<Text>, meter: List<Text>, notes: List<Text> }

fn cells_over(verse: Str, row: Str) -> List<Text> {
  var cells = List<Text>()
  for column in 1..verse.size {
    if verse[column - 1] != ' ' or verse[column] == ' ' { continue }
    cells.push((if row[column - 2] == '|' { "|" } else { "" }) + row[column..column + 1])
  }

  cells
}

// Reads the feedback on a student who has only marked the first line.
fn read_back(text: Str) -> Printed {
  rows = text.lines()
  notes = rows.filter_map(row => row.strip_prefix("  - ").map(note => Text(note)))
  at = rows.find_where(row => row.starts_with("  you "))
    else return Printed { closest: rows[1], yours: List.filled(7, "."), meter: [], notes }
  Printed {
    closest: rows[1],
    yours: cells_over(rows[at + 1], rows[at]),
    meter: cells_over(rows[at + 1], rows[at + 2]),
    notes,
  }
}

table Keystroke | text: Str | beat: Str {
  slash         | "/"       | "strong"
  ex            | "x"       | "weak"
}

type Gap = Int where 0 <= it <= 6
type Keystrokes = List<(Gap, Keystroke)> where 1 <= it.size <= 10

test "wherever a mark is typed, it's shown at its syllable, or I'm told where it went" (
  strokes: Keystrokes,
) {
  var row = "", marks = List<(Int, Keystroke)>()
  for (gap, stroke) in strokes {
    marks.push((row.size + gap, stroke))
    row.add(" ".repeat(gap) + stroke.text)
  }

  printed = read_back(feedback_on("{row}\n{typed_verse}", trochaic))
  var expected: List<Text> = List.filled(7, "."), previous = -1, told = 0
  for (column, stroke) in marks {
    subject = "The {stroke.beat} mark in column {column + 1}"
    if printed.notes.has("{subject} wasn't counted: it has no free syllable in reach.") {
      told += 1
      continue
    }

    below = syllable_columns.find_where(((first, last)) => first <= column <= last)
    moved_to = List
      .filled_by(7, at => "{subject} was moved to {mentioned(at)}.")
      .find_where(note => printed.notes.has(note))
    expect moved_to != below  // It's either over a syllable or moved, and never moved to its own.
    syllable = moved_to else below else panic("just checked")
    (first, last) = syllable_columns[syllable]
    expect syllable > previous and first - 2 <= column <= last + 2
    expected[syllable] = stroke.text
    previous = syllable
    if moved_to is not none { told += 1 }
  }

  expect printed.yours == expected
  expect printed.notes.count(note => note.contains(" mark in column ")) == told
}

fn symbols_of(strokes: [Keystroke]) -> Text { strokes.map(stroke => stroke.text).join("") }

fn beat_named(symbol: Str) -> Str {
  if symbol == "/" { "strong" } else { "weak" }
}

type ShortFoot = List<Keystroke> where 1 <= it.size <= 3

// Each foot may have one variation, which is named after its number.
type ShortMeter = List<(ShortFoot, ShortFoot?)> where 1 <= it.size <= 5

fn declare(name: Str, feet: ShortMeter) -> Text {
  var text = "meter {name}: {feet.map(((own, _)) => symbols_of(own)).join("|")}\n"
  for at, (_, other) in feet {
    if other is some(strokes) {
      text.add("allow v{at + 1}: {symbols_of(strokes)} at {at + 1}\n")
    }
  }

  text
}

// `shown` is a foot of the meter's row, and `beats` is what the teacher declared for it. Returns
// each list of notes that would be right for the foot, given the marks above it.
fn notes_due(number: Int, start: Int, marks: Str, shown: Str, beats: Str) -> List<List<Text>> {
  var notes = List<Text>()
  for at in 0..shown.size {
    (mark, beat) = (marks[at..at + 1], shown[at..at + 1])
    if beat == "+" {
      notes.push("The meter has no beat for {mentioned(start + at)}.")
    } else if mark != "." and mark != beat {
      notes.push(
        "You heard {mentioned(start + at)} as {beat_named(mark)}, where the meter is {beat_named(beat)}."
      )
    }
  }

  if shown.size >= beats.size {
    expect shown.replace("+", "") == beats
    return [notes]
  }

  // The row doesn't show where the missing beats lie, so each place that gives it will do.
  var choices = List<List<Text>>()
  for gap in 0..=shown.size {
    gap_end = gap + beats.size - shown.size
    if beats[..gap] + beats[gap_end..] != shown { continue }
    choices.push(
      notes + beats[gap..gap_end].char_list()
        .map(beat => "Foot {number} has no syllable for a {beat_named("{beat}")} beat.")
    )
  }

  choices
}

test "my row is what I typed, and I'm told of each departure from the meter that's named" (
  line: [(Keystroke?, Bool); 7],
  has_bars: Bool,
  choices: [ShortMeter; 2],
) {
  if line.all(((stroke, _)) => stroke is none) { return }
  var row = "", typed = List<Text>()
  for at, (stroke, wants_bar) in line {
    bar = if has_bars and wants_bar and at > 0 { "|" } else { "" }
    row = row.pad_end(syllable_columns[at].0 - bar.size) + bar + (stroke?.text else " ")
    typed.push(bar + (stroke?.text else "."))
  }

  meter_file = declare("a", choices[0]) + declare("b", choices[1])
  printed = read_back(feedback_on("{row}\n{typed_verse}", meter_file))
  expect printed.yours == typed

  // Every note is accounted for in turn, so none is missing and none is made up.
  name = if printed.closest.starts_with("Closest meter: a ") { "a" } else { "b" }
  marks = typed.join("").replace("|", "")
  shown_row = printed.meter.join("")
  shown_feet = shown_row.split('|').list()
  var notes = printed.notes[..], next_foot = 0, start = 0, departures = 0
  for at, (own, other) in choices[if name == "a" { 0 } else { 1 }] {
    if notes.first() == "Foot {at + 1} is missing." {
      notes = notes[1..]
      departures += own.size
      continue
    }

    shown = shown_feet[next_foot]
    above = marks[start..start + shown.size]
    if notes.first() == "Foot {at + 1} is an allowed variation: v{at + 1}." {
      expect other is some(strokes) and shown == symbols_of(strokes)
      expect notes_due(at + 1, start, above, shown, shown) == [[]]
      notes = notes[1..]
    } else {
      due = notes_due(at + 1, start, above, shown, symbols_of(own))
      told = notes.first_items(due[0].size)
      expect due.any(choice => choice == told)
      departures += told.size
      notes = notes[told.size..]
    }

    next_foot += 1
    start += shown.size
  }

  expect start == 7
  expect printed.closest.starts_with("Closest meter: {name} ({departures.with_noun("departure")}")

  var closing_notes = List<Text>()
  differing =
    List.filled_by(7, at => typed[at].has('|') != printed.meter[at].has('|')).count(each => each)
  if row.has('|') and differing > 0 {
    closing_notes.push("Your bars differ from the meter's in {differing.with_noun("place")}.")
  }

  if marks.has('.') {
    closing_notes.push("You left {marks.count(".").with_noun("syllable")} unmarked.")
  }

  expect notes == closing_notes
}

test "a line that's marked twice says so" {
  expect feedback_on("/\n{typed_verse}\nx\n{typed_verse}", trochaic)
    .contains("The marks in row 3 of your file weren't counted: you had already marked that line.")
}

const slash_note = "  - Slashes inside a line aren't marks or bars, and weren't counted."

// What may be typed before, between and after a line's words.
table Joint | text: Str | slashes: Int {
  space     | " "       | 0
  comma     | ", "      | 0
  spaced    | " / "     | 1
  closed    | " /"      | 1
  double    | "// "     | 2
}

type Joints = [Joint; 3]

fn joined(joints: Joints, first: Str, second: Str) -> Text {
  "{joints[0].text}{first}{joints[1].text}{second}{joints[2].text}"
}

// The teacher's copy of a line, and each copy that the student types, with whether it's marked.
data SlashedLine { teacher: Joints, copies: List<(Joints, Bool)> }

test "a line ends with one note on slashes just if I added any to it, and the class is warned" (
  lines: [SlashedLine; 3],
) {
  words = ["one", "two", "six"]
  var divided_rows = List<Text>(), typed = "", expected = List<Text>()
  for at, line in lines {
    divided_rows.push(joined(line.teacher, words[at], "day"))
    for (joints, is_marked) in line.copies {
      typed.add((if is_marked { "   /\n" } else { "" }) + joined(joints, words[at], "day") + "\n")
    }

    own = line.teacher.sum(joint => joint.slashes)
    if line.copies.any(((joints, _)) => joints.sum(joint => joint.slashes) > own) {
      expected.push("Line {at + 1}")
    }
  }

  teacher_copy = poem_of(divided_rows.join("\n"))
  student = reading.parse(typed, teacher_copy, 2)
  rows =
    write("ann", teacher_copy, student, ranking.rank(teacher_copy, student, meters.parse(iambic)))
  noted = rows.split_where(row => row.is_empty()).filter(section => section.last() == slash_note)
  expect noted.map(section => section[0]) == expected
  expect rows.count(row => row == slash_note) == expected.size

  is_marked_twice = lines.any(line => line.copies.count(((_, is_marked)) => is_marked) > 1)
  expect class_copy.write(teacher_copy, [student])[1].starts_with("Some marks in 1 reading")
    == (is_marked_twice or not expected.is_empty())
}

test "a line's notes end with the remark, and then the slashes" {
  expect feedback_on("/ ?  maybe\nTyger / tyger burning bright", trochaic).ends_with("""
      - The character in column 3 isn't a mark, and wasn't counted.
      - Your remark from column 6 on wasn't read for marks.
      - Slashes inside a line aren't marks or bars, and weren't counted.
    """)
}
