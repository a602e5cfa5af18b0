// These tests draw a key and a class, and compare what's printed with what was typed.
import ./class_copy
import ./feedback
import ./fixtures { poem_of }
import ./line_range { LineRange }
import ./meters
import ./ranking
import ./reading { Reading }
import ./scores
import ./skipped_row { SkippedRow }

const names = ["a", "b", "c", "d", "e", "f"]
const two_meters = "meter rising: x/ | x\nmeter falling: /x | /"

table Pressed | text: Str | stress: Str {
  nothing     | " "       | ""
  slash       | "/"       | "strong"
  ex          | "x"       | "weak"
  question    | "?"       | ""
}

// What's typed above each syllable of two lines of three, and which of their gaps have bars.
data Sheet { marks: [Pressed; 6], bars: [Bool; 4] }
type Class = List<Sheet> where 1 <= it.size <= 5

fn Sheet.row(self, line: Int) -> Text {
  marks = @marks[3 * line..3 * line + 3].map(mark => Text(mark.text))
  bars = @bars[2 * line..2 * line + 2].map(has_bar => Text(if has_bar { "|" } else { " " }))
  marks[0] + bars[0] + marks[1] + bars[1] + marks[2]
}

fn Sheet.text(self) -> Text { "{@row(0)}\na b c\n{@row(1)}\nd e f" }

fn Sheet.is_drawn(self, line: Int) -> Bool {
  @marks[3 * line..3 * line + 3].any(mark => mark is :slash | :ex)
}

// A student's question marks are typing mistakes, which other tests cover.
fn Sheet.as_student(self) -> Sheet {
  var sheet = self
  for edit mark in sheet.marks {
    if mark == :question { mark = :nothing }
  }

  sheet
}

fn Sheet.bars_unlike(self, key: Sheet, line: Int) -> Int {
  gaps = [2 * line, 2 * line + 1]
  if gaps.any(gap => key.bars[gap]) { gaps.count(gap => @bars[gap] != key.bars[gap]) } else { 0 }
}

fn verdict(mark: Pressed, answer: Pressed) -> Str {
  if answer == :nothing { return "not judged" }
  if mark == :nothing { return "unmarked" }
  if mark == answer or answer == :question { "matched" } else { "differed" }
}

fn mentioned(at: Int) -> Text { "\"{names[at]}\" (syllable {at % 3 + 1})" }

data Printed { feedback: List<Text>, class: List<Text>, scores: List<Text> }

fn printed_for_sheets(class: [Sheet], key_sheet: Sheet?) -> Printed {
  printed_for_files(poem_of("a b c\nd e f"), class.map(Sheet.text), key_sheet?.text())
}

fn printed_for_files(teacher_copy: Poem, class: [Text], typed_key: Text?) -> Printed {
  printed_for_readings(
    teacher_copy,
    class.map(text => reading.parse(text, teacher_copy, 2)),
    typed_key,
  )
}

// The feedback is the first student's.
fn printed_for_readings(teacher_copy: Poem, readings: [Reading], typed_key: Text?) -> Printed {
  key = typed_key.map(text => parse(text, teacher_copy, 2))
  ranked = ranking.rank(teacher_copy, readings[0], meters.parse(two_meters))
  Printed {
    feedback: feedback.write("ann", teacher_copy, readings[0], ranked, key),
    class: class_copy.write(teacher_copy, readings, key),
    scores: if key is some(answers) {
      [scores.row("ann", readings[0], ranked, answers)]
    } else {
      []
    },
  }
}

fn Sheet.as_key(self) -> Sheet {
  var sheet = self
  if sheet.marks.all(mark => mark == :nothing) { sheet.marks[0] = :question }
  sheet
}

test "my score is the same in the feedback and the table, and is that of what I typed" (
  drawn_key: Sheet,
  drawn: Sheet,
) {
  key = drawn_key.as_key()
  student = drawn.as_student()
  verdicts = List.filled_by(6, at => Text(verdict(student.marks[at], key.marks[at])))
  matched = verdicts.count(each => each == "matched")
  differed = verdicts.count(each => each == "differed")
  unmarked = verdicts.count(each => each == "unmarked")
  judged = key.marks.count(mark => mark != :nothing)
  bars = student.bars_unlike(key, 0) + student.bars_unlike(key, 1)

  printed = printed_for_sheets([student], key)
  ending = if bars == 0 { "" } else { ", {bars.with_noun("difference")} in bars" }
  expect printed.feedback[1]
    == "Against the key: {matched} of {judged} matched, {differed} differed, {unmarked} unmarked{ending}"

  meter = printed.feedback[2].strip_prefix("Closest meter: ")?.cut(' ').0 else ""
  expect printed.scores == ["ann,{matched},{differed},{unmarked},{bars},{meter},no"]
}

// Returns the key's rows with no spaces, and the notes that speak of it.
fn about_key(rows: [Text]) -> List<Text> {
  rows
    .filter(row => row.starts_with("  ") and row.contains("key"))
    .map(row => if row.starts_with("  key ") { row.replace(" ", "") } else { row })
}

fn Sheet.drawn_as_key(self, line: Int) -> List<Text> {
  if @row(line).is_blank() { return [] }
  var row = "key"
  for at, c in @row(line).char_list() {
    if c != ' ' { row.push_char(c) } else if at % 2 == 0 { row.add(".") }
  }

  [row]
}

test "each line that's drawn shows the key, and tells me just where I differ" (
  drawn_key: Sheet,
  drawn: Sheet,
) {
  key = drawn_key.as_key()
  student = drawn.as_student()
  var expected = List<Text>()
  for line in 0..2 {
    if not student.is_drawn(line) { continue }
    expected.append(key.drawn_as_key(line))
    for at in 3 * line..3 * line + 3 {
      (mark, answer) = (student.marks[at], key.marks[at])
      if verdict(mark, answer) == "differed" {
        expected.push(
          "  - You heard {mentioned(at)} as {mark.stress}, where the key is {answer.stress}."
        )
      }
    }

    bars = student.bars_unlike(key, line)
    if bars > 0 {
      expected.push("  - Your bars differ from the key's in {bars.with_noun("place")}.")
    }
  }

  expect about_key(printed_for_sheets([student], key).feedback) == expected
}

// Returns the class copy's list of what was heard against the key, without its heading.
fn misheard_in(rows: [Text]) -> List<Text> {
  summary = rows[..rows.find("") else panic("a blank row comes before the poem")]
  heading = summary.find_where(row => row.contains("mostly heard")) else return []
  copy summary[heading + 1..]
}

test "the class copy lists just the syllables where more differed than matched, in order" (
  drawn_key: Sheet,
  drawn: Class,
) {
  key = drawn_key.as_key()
  class = drawn.map(sheet => sheet.as_student())
  var expected = List<Text>()
  for most in reverse 1..class.size + 1 {
    for at in 0..6 {
      marks = class.map(student => student.marks[at])
      differed = marks.count(mark => verdict(mark, key.marks[at]) == "differed")
      matched = marks.count(mark => verdict(mark, key.marks[at]) == "matched")
      if differed != most or differed <= matched { continue }
      counts =
        "{marks.count(mark => mark == :slash)} strong, {marks.count(mark => mark == :ex)} weak"
      expected.push("  Line {at / 3 + 1}, {mentioned(at)}: {counts}")
    }
  }

  rows = printed_for_sheets(class, key).class
  expect misheard_in(rows) == expected
  expect about_key(rows) == key.drawn_as_key(0) + key.drawn_as_key(1)
}

// A bar in the key widens the other rows, so spaces are left out.
fn apart_from_key(rows: [Text]) -> List<Text> {
  rows.filter(row => not row.contains("key")).map(row => row.replace(" ", ""))
}

test "the key changes nothing else that a student or the class is told" (
  drawn_key: Sheet,
  class: Class,
) {
  plain = printed_for_sheets(class, none)
  keyed = printed_for_sheets(class, drawn_key.as_key())
  expect about_key(plain.feedback + plain.class) == []
  expect apart_from_key(keyed.feedback) == apart_from_key(plain.feedback)

  var rows = keyed.class
  heading = rows.find_where(row => row.contains("mostly heard")) else panic("there's always one")
  rows.remove_range(heading, heading + 1 + misheard_in(rows).size)
  expect apart_from_key(rows) == apart_from_key(plain.class)
}

type LineIndex = Int where 0 <= it <= 1

fn Printed.text(self) -> Text { (@feedback + @class + @scores).join("\n") }

fn is_unusable(row: Str) -> Bool { 2 * row.count("?") > row.replace(" ", "").size }

// Blanks out the other line, and keeps the rows' numbers. A student's row that's mostly question
// marks stays, since a whole row that can't be used is reported wherever it is.
fn Sheet.text_of_only(self, line: Int) -> Text {
  other = @row(1 - line)
  rest = if is_unusable(other) { other } else { "" }
  if line == 0 { "{@row(0)}\na b c\n{rest}\n" } else { "{rest}\n\n{@row(1)}\nd e f" }
}

// Returns the report for a student with no stress in this line, and a row of marks on the other.
fn Sheet.left_out(self, line: Int) -> SkippedRow? {
  other = @row(1 - line)
  has_stress = @is_drawn(line) and not is_unusable(@row(line))
  if has_stress or other.is_blank() or is_unusable(other) { return none }
  SkippedRow { row_number: 3 - 2 * line, reason: :not_set(1 - line) }
}

// Here a student's question marks stay, as typing mistakes.
test "a set line gets just what it would as a poem by itself, but for its number and lost marks" (
  drawn_key: Sheet,
  class: Class,
  line: LineIndex,
  has_key: Bool,
) {
  var key = drawn_key
  if key.marks[3 * line..3 * line + 3].all(mark => mark == :nothing) {
    key.marks[3 * line] = :question
  }

  key_sheet = if has_key { some(key) } else { none }

  verse = names[3 * line..3 * line + 3].join(" ")
  alone = class.map(sheet => sheet.text_of_only(line))
  key_alone = key_sheet.map(sheet => "{sheet.row(line)}\n{verse}")
  teacher_copy = poem_of("a b c\nd e f", LineRange { first: line, last: line })
  for is_whole in [true, false] {
    var readings = alone.map(text => reading.parse(text, poem_of(verse), 2))
    for at, sheet in class {
      if is_whole and sheet.left_out(line) is some(report) {
        readings[at].skipped.push(report)
        readings[at].skipped.sort_by(row => row.row_number)
      }
    }

    handed_in = if is_whole { class.map(Sheet.text) } else { alone }
    expect printed_for_files(teacher_copy, handed_in, key_sheet?.text()).text()
      == printed_for_readings(poem_of(verse), readings, key_alone)
        .text()
        .replace("Line 1", "Line {line + 1}")
  }
}
