// One student's file: copies of the poem's lines, with a row of marks right above each.
import unicode
import ./beats
import ./columns
import ./poem { Poem }
import ./scansion { MarkRow, Scansion }

// Why a whole row of marks wasn't counted.
pub type SkipReason = no_verse_below | not_in_poem(Text) | already_marked | too_few_marks

// Rows count from 1, as they do in an editor.
pub data SkippedRow { row_number: Int, reason: SkipReason }

// `lines` has an entry for each line of the poem, whether or not the student marked it.
pub data Reading { lines: List<Scansion>, skipped: List<SkippedRow> }

pub fn Reading.has_uncounted_marks(self) -> Bool {
  not @skipped.is_empty() or @lines.any(line => line.strays.size + line.unknown.size > 0)
}

// `lines` holds the index of each line of the poem that has this row's letters.
type Row = blank | marks(MarkRow) | verse(lines: List<Size>) | few_marks | other_text

// Tells a row such as "- - / - - /" from a name, a title or a date, whose x's, u's, apostrophes and
// slashes aren't meant as marks. Words have several different letters, and their marks touch them.
fn has_marks_outside_words(text: Str) -> Bool {
  glyphs = columns.glyphs_of(text)
  var has_marks = false, other_letters = Set<Char>()
  for at, glyph in glyphs {
    if beats.beat_typed_as(glyph.text) is none {
      other_letters.extend(poem.letters_of(glyph.text))
      continue
    }

    has_marks = true
    touches_letter = [at - 1, at + 1].any(
      beside => glyphs.get(beside) is some(other)
        and other.touches(glyph)
        and not poem.letters_of(other.text).is_empty()
    )
    if not touches_letter { return true }
  }

  has_marks and other_letters.size <= 1
}

// Verse can be mostly x's and u's, and a row of marks can have a typing mistake in it. So a row
// that mixes marks with other characters is looked for in the poem first.
fn classify(text: Str, lines_by_letters: Map<List<Char>, List<Size>>) -> Row {
  row = MarkRow.of(text)
  known = row.marks.size + row.bars.size
  if row.unknown.is_empty() {
    return if known == 0 { :blank } else { :marks(row) }
  }

  if lines_by_letters.get(poem.letters_of(text)) is some(lines) { return :verse(lines) }
  if known >= row.unknown.size { return :marks(row) }
  if has_marks_outside_words(text) { :few_marks } else { :other_text }
}

// A refrain matches several lines. It's taken for the next one that isn't marked yet, or else for
// an earlier one.
fn choose_line(matches: [Size], next_line: Size, is_marked: [Bool]) -> Size? {
  matches.first_where(line => line >= next_line and not is_marked[line])
    else matches.first_where(line => not is_marked[line])
}

pub fn parse(text: Str, teacher_copy: Poem, slip: Size) -> Reading {
  var lines_by_letters = Map<List<Char>, List<Size>>()
  for index, line in teacher_copy.lines {
    lines_by_letters.get_or_insert(line.letters, []).push(index)
  }

  var reading = Reading { lines: teacher_copy.lines.map(Scansion.unmarked), skipped: [] }
  var is_marked = List.filled(teacher_copy.lines.size, false), next_line: Size = 0
  var waiting: MarkRow? = none  // The marks on the row above, whose number is this row's index.
  rows = text.lines()
  for index, row_text in rows {
    above = waiting.take()
    var reason = SkipReason.no_verse_below
    kind = classify(row_text, lines_by_letters)
    match kind {
      :blank => {}
      :marks(row) => waiting = row
      :few_marks | :other_text => reason = :not_in_poem(unicode.trim(row_text))
      :verse(matches) => {
        reason = :already_marked
        if choose_line(matches, next_line, is_marked) is some(line) {
          next_line = line + 1
          marks = above else continue
          reading.lines[line] = scansion.scan(marks, row_text, teacher_copy.lines[line], slip)
          is_marked[line] = true
          continue
        }
      }
    }

    if above is not none {
      reading.skipped.push(SkippedRow { row_number: index, reason })
    }

    if kind is :few_marks {
      reading.skipped.push(SkippedRow { row_number: index + 1, reason: :too_few_marks })
    }
  }

  if waiting is not none {
    reading.skipped.push(SkippedRow { row_number: rows.size, reason: :no_verse_below })
  }

  reading
}
