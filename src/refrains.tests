// These tests draw poems with refrains, and check which line each row of marks goes to.
import ./fixtures { heard_lines, numbered, reading_of }
import ./drawn_homework {
  DrawnLine, Homework, Treatment, Typo, marks_for, range_in, typed_as, verses_of,
  with_none_left_out,
}
import ./line_range { LineRange }

// Returns what was heard in each line, for a student who goes through the poem in order.
fn hand_in(homework: Homework, title: DrawnLine?, set_lines: LineRange? = none) -> List<Text> {
  var text = if title is some(verse) { "{verse.text}\n\n" } else { "" }
  for line, (verse, treatment) in homework { text.add(typed_as(treatment, verse, line)) }

  heard_lines(reading_of(text, verses_of(homework), set_lines))
}

fn expect_own_marks(lines: [Text], homework: Homework, set_lines: LineRange) {
  for line, found in lines {
    is_counted = set_lines.first <= line <= set_lines.last and homework[line].1 == :marked
    expect found == if is_counted { marks_for(line).join("") } else { "...." }
  }
}

fn expect_marks_in_order(lines: [Text], homework: Homework, set_lines: LineRange) {
  var typed = List<Text>()
  for line in set_lines.first..=set_lines.last {
    if homework[line].1 == :marked { typed.push(marks_for(line).join("")) }
  }

  expect lines.filter(found => found != "....") == typed
}

test "if I copy the whole poem, each line has the marks that I typed above it" (
  drawn: Homework,
  title: DrawnLine?,
) {
  homework = with_none_left_out(drawn)
  expect_own_marks(hand_in(homework, title), homework, numbered(1, homework.size))
}

test "whichever lines I leave out, my rows of marks are all used, in the order that I typed them" (
  homework: Homework,
  title: DrawnLine?,
) {
  expect_marks_in_order(hand_in(homework, title), homework, numbered(1, homework.size))
}

test "if I copy the whole poem, each set line has the marks that I typed above it, and no other has any" (
  drawn: Homework,
  title: DrawnLine?,
  ends: (u8, u8),
) {
  homework = with_none_left_out(drawn)
  set_lines = range_in(homework.size, ends)
  expect_own_marks(hand_in(homework, title, set_lines), homework, set_lines)
}

// With a title, all but one of the lines could be the whole poem.
fn hand_in_set_lines(homework: Homework, title: DrawnLine?, set_lines: LineRange) -> List<Text> {
  var just_set = homework
  for line in 0..homework.size {
    if not set_lines.has(line) { just_set[line].1 = :left_out }
  }

  can_have_title = set_lines.count() != homework.size - 1
  hand_in(just_set, if can_have_title { title } else { none }, set_lines)
}

test "if I copy just the set lines, each has the marks that I typed above it" (
  drawn: Homework,
  title: DrawnLine?,
  ends: (u8, u8),
) {
  homework = with_none_left_out(drawn)
  set_lines = range_in(homework.size, ends)
  expect_own_marks(hand_in_set_lines(homework, title, set_lines), homework, set_lines)
}

test "whichever set lines I leave out, my rows of marks on the others are all used, in order" (
  homework: Homework,
  title: DrawnLine?,
  ends: (u8, u8),
) {
  set_lines = range_in(homework.size, ends)
  expect_marks_in_order(hand_in_set_lines(homework, title, set_lines), homework, set_lines)
}

// These are so alike that a row with a typo is near several of them.
table CloseVerse | text: Str {
  short          | "a b c"
  plain          | "a b c a b"
  changed        | "a b c a c"
  longer         | "a b c a b c"
}

type CloseLines = List<(CloseVerse, Bool)> where 1 <= it.size <= 8

test "if I copy the whole poem, one wrong letter in an unmarked line never moves my marks" (
  drawn: CloseLines,
  title: CloseVerse?,
  typo: Typo,
  ends: (u8, u8),
) {
  verses = drawn.map(((verse, _)) => Text(verse.text))
  (whole, set_lines) = (verses.join("\n"), range_in(drawn.size, ends))
  heading = "{title?.text else ""}\n"
  rows = drawn.map(((verse, is_marked)) => "{if is_marked { "/\n" } else { "" }}{verse.text}")
  meant = reading_of(heading + rows.join("\n"), whole, set_lines).lines
  for line, (verse, is_marked) in drawn {
    wrong = typo.made_in(verse.text)
    if is_marked or verses.has(wrong) { continue }
    mistyped = rows[..line] + [wrong] + rows[line + 1..]
    expect reading_of(heading + mistyped.join("\n"), whole, set_lines).lines == meant
  }
}

// Each is a line of the poem, and whether the student types a number before it.
type NumberedHomework = List<(DrawnLine, Treatment, Bool)> where 1 <= it.size <= 16

// Any number is within two letters of the line "Oh", which comes before the line at `oh_at`.
test "numbers among my lines never reorder my marks, nor move them in a whole poem" (
  drawn: NumberedHomework,
  title: DrawnLine?,
  oh_at: u8,
  is_whole: Bool,
) {
  var verses = "", text = "7\n{title?.text else ""}\n", meant = List<Text>()
  for line, (verse, treatment, has_number) in drawn {
    if line == Int(oh_at) % drawn.size {
      verses.add("Oh\n")
      text.add("Oh\n")
      meant.push(".")
    }

    how = if is_whole and treatment == :left_out { Treatment.marked } else { treatment }
    verses.add("{verse.text}\n")
    if has_number { text.add("{line}\n") }
    text.add(typed_as(how, verse, line))
    meant.push(if how == :marked { marks_for(line).join("") } else { "...." })
  }

  found = heard_lines(reading_of(text, verses))
  expect found.filter(each => not each.has('.')) == meant.filter(each => not each.has('.'))
  if is_whole { expect found == meant }
}
