// One student's file: copies of the poem's lines, with a row of marks right above each. The
// teacher's key is typed in the same way.
import unicode
import ./beats { Author }
import ./columns
import ./near_lines { NearLines }
import ./placement { Choices }
import ./poem { Poem }
import ./remark
import ./scansion { Heard, MarkRow, Scansion }
import ./typed_line { TypedLine }

// Why a whole row of marks wasn't counted.
pub type SkipReason =
  | no_verse_below
  | not_in_poem(Text)
  | already_marked
  | too_few_marks
  | below_line
  | not_set(line: Size)

// Rows count from 1, as they do in an editor.
pub data SkippedRow { row_number: Int, reason: SkipReason }

// `lines` has an entry for each line of the poem, whether or not the student marked it. One that
// isn't set is always unmarked.
pub data Reading { lines: List<Scansion>, skipped: List<SkippedRow> }

pub spec fn Reading.keeps_to_set_lines(self, teacher_copy: Poem) -> Bool {
  @lines.size == teacher_copy.lines.size and every at, line in @lines {
    if teacher_copy.leaves_out(at) {
      line.heard.all(each => each == Heard {}) and line == Scansion { heard: line.heard }
    }
  }
}

pub fn Reading.has_stresses(self) -> Bool { @lines.any(line => line.has_stresses()) }

pub fn Reading.has_uncounted_marks(self) -> Bool {
  not @skipped.is_empty() or @lines.any(line => line.has_uncounted_marks())
}

// `lines` holds the index of each line of the poem that has this row's letters.
type Row = blank | marks(MarkRow) | verse(lines: Choices) | few_marks | other_text

spec fn Row.has_stress(self) -> Bool { self is :marks(row) and row.has_stress() }

// Tells a row such as "- - / - - /" from a name, a title or a date, whose x's, u's, apostrophes and
// slashes aren't meant as marks. Words have several different letters, and their marks touch them,
// though a quotation mark may come after other punctuation.
fn has_marks_outside_words(text: Str, author: Author) -> Bool {
  glyphs = columns.glyphs_of(text)
  var has_marks = false, other_letters = Set<Char>()
  for piece in columns.pieces_of(glyphs) {
    is_word = remark.is_word(piece)
    for at, glyph in piece {
      if beats.sign_typed_as(glyph.text, author) is none {
        other_letters.extend(poem.letters_of(glyph.text))
        continue
      }

      has_marks = true
      if is_word and remark.is_quote(glyph) { continue }
      touches_letter = [at - 1, at + 1].any(
        beside => piece.get(beside) is some(other) and not poem.letters_of(other.text).is_empty()
      )
      if not touches_letter { return true }
    }
  }

  has_marks and other_letters.size <= 1
}

const most_characters_in_signs = 6  // Enough for two signs such as "tee" and "DUM".

// Tells a row such as "w s w s" or "da DUM da DUM", which may have no marks at all, from words. It
// spaces out the same few characters again and again. A divider such as "* * *" has only one.
fn is_other_notation(text: Str) -> Bool {
  characters = columns.glyphs_of(text).map(glyph => Text(glyph.text)).filter(each => each != "|")
  different = Set.of(characters).size
  unicode.words(text).size >= 3
    and 2 <= different <= most_characters_in_signs
    and characters.size >= 2 * different
}

// Verse can be mostly x's and u's, and a row of marks can have a typing mistake in it. So a row
// that mixes marks with other characters is looked for in the poem first.
fn classify(text: Str, lines_by_letters: Map<List<Char>, List<Size>>, author: Author) -> Row {
  row = MarkRow.of(text, author)
  known = row.marks.size + row.bars.size
  has_remark = row.remark_column is not none
  if row.unknown.is_empty() and not has_remark {
    return if known == 0 { :blank } else { :marks(row) }
  }

  if lines_by_letters.get(poem.letters_of(text)) is some(lines) { return :verse(lines) }

  // Weak marks alone before a word may be the start of a name, such as "Xu Li".
  may_be_name = has_remark and not row.marks.any(mark => mark.sign == :strong)
  if known >= row.unknown.size and not may_be_name { return :marks(row) }
  if has_marks_outside_words(text, author) or is_other_notation(text) {
    :few_marks
  } else {
    :other_text
  }
}

fn classify_all(rows: [Str], teacher_copy: Poem, author: Author) -> List<Row> {
  var lines_by_letters = Map<List<Char>, List<Size>>()
  for index, line in teacher_copy.lines {
    lines_by_letters.get_or_insert(line.letters, []).push(index)
  }

  rows.map(text => classify(text, lines_by_letters, author))
}

// Any row with letters could be a misspelled line, but a divider couldn't.
fn has_verse_below(rows: [Str], index: Size) -> Bool {
  rows.get(index + 1) is some(text) and not poem.letters_of(text).is_empty()
}

// Marks between two lines could be meant for either, so only the first and last rows can tell.
fn marks_seem_below(rows: [Str], kinds: [Row]) -> Bool {
  first = kinds.find_where(kind => kind is :marks(_)) else return false
  last = kinds.find_last_where(kind => kind is :marks(_)) else return false
  kinds.get(first - 1) is some(:verse(_))
    and kinds.get(last - 1) is some(:verse(_))
    and not has_verse_below(rows, last)
}

// Returns the line that an unmarked row stands for, if it's text that's nearly in the poem. One
// that opens with a loose quotation mark or slash has been taken for marks and a remark.
fn guess_line(index: Size, text: Str, kind: Row, near: NearLines) -> TypedLine? {
  is_text = match kind {
    :few_marks | :other_text => true
    :marks(row) => row.remark_column is not none
    :blank | :verse(_) => false
  }

  if not is_text { return none }
  letters = poem.letters_of(text)
  choices = near.to(letters)
  if letters.is_empty() or choices.is_empty() { return none }
  TypedLine { index, choices, marks: none, is_guess: true }
}

// Pairs each line with the marks above it, and also returns the rows of marks that have no line.
fn find_lines(
  rows: [Str],
  teacher_copy: Poem,
  author: Author,
) -> (List<TypedLine>, List<SkippedRow>) {
  // A row with a stress is never just dropped.
  spec all_kinds = classify_all(rows, teacher_copy, author)
  claim if all_kinds.any(kind => kind.has_stress()) {
    result.1.size > 0 or result.0.any(line => line.has_stress())
  }

  claim if result.1.any(row => row.reason is :below_line) { marks_seem_below(rows, all_kinds) }

  kinds = classify_all(rows, teacher_copy, author)
  are_below = marks_seem_below(rows, kinds)
  near = NearLines.of(teacher_copy.lines)

  var typed = List<TypedLine>(), skipped = List<SkippedRow>()
  var waiting: MarkRow? = none  // The marks on the row above, whose number is this row's index.
  for index, kind in take kinds {
    invariant if all_kinds[..index].any(each => each.has_stress()) {
      skipped.size > 0
        or typed.any(line => line.has_stress())
        or waiting is some(row) and row.has_stress()
    }

    above = waiting.take()
    if kind is :marks(row) {
      if are_below {
        skipped.push(SkippedRow { row_number: index + 1, reason: :below_line })
      } else {
        waiting = row
      }
    }

    if kind is :few_marks {
      skipped.push(SkippedRow { row_number: index + 1, reason: :too_few_marks })
    }

    if above is none and guess_line(index, rows[index], kind, near) is some(line) {
      typed.push(line)
    }

    match take kind {
      :verse(choices) => {
        typed.push(TypedLine { index, choices, marks: above, slash_count: rows[index].count("/") })
      }
      :few_marks | :other_text => if above is not none {
        text = unicode.trim(rows[index])
        skipped.push(SkippedRow { row_number: index, reason: :not_in_poem(text) })
        choices = typed_line.choices_after(typed, teacher_copy)
        typed.push(TypedLine { index, choices, marks: none })
      }
      :blank | :marks(_) => if above is not none {
        skipped.push(SkippedRow { row_number: index, reason: :no_verse_below })
      }
    }
  }

  if waiting is not none {
    skipped.push(SkippedRow { row_number: rows.size, reason: :no_verse_below })
  }

  (typed_line.without_wrong_guesses(typed, rows, teacher_copy.lines.size), skipped)
}

pub fn parse(text: Str, teacher_copy: Poem, slip: Size, author: Author = :student) -> Reading {
  // Nobody is told that their marks are below if each row of them has a line right below it, even
  // a misspelled one.
  spec all_rows = text.lines()
  claim if result.skipped.any(row => row.reason is :below_line) {
    any index, kind in classify_all(all_rows, teacher_copy, author) {
      kind is :marks(_)
        and (index + 1 == all_rows.size or poem.letters_of(all_rows[index + 1]).is_empty())
    }
  }

  // Nothing is kept from a line that isn't set: no stress, no bar and nothing to give a note on.
  claim result.keeps_to_set_lines(teacher_copy)

  // If a student's row of marks has a stress, then one is counted or there's a reason to report.
  claim if author == :student
      and classify_all(all_rows, teacher_copy, author).any(kind => kind.has_stress()) {
    not result.skipped.is_empty() or result.lines.any(line => line.shows_marks())
  }

  rows = text.lines()
  (typed, skipped) = find_lines(rows, teacher_copy, author)
  may_have_title = typed_line.may_have_title(typed)

  // A file that's too short to be the whole poem is likely to be just the set lines.
  var choices = typed.map(each => each.choices)
  if typed.size < teacher_copy.lines.size {
    placement.prefer_set_lines(edit choices, may_have_title, teacher_copy.set_lines)
  }

  var reading = Reading { lines: teacher_copy.lines.map(Scansion.unmarked), skipped }
  var is_marked = List.filled(teacher_copy.lines.size, false)
  var left_out = List<SkippedRow>()
  placed = placement.place(choices, may_have_title, teacher_copy.set_lines)
  for at, line in placed {
    invariant if typed[..at].any(each => each.has_stress()) {
      reading.skipped.size + left_out.size > 0
        or any done, scanned in reading.lines { is_marked[done] and scanned.shows_marks() }
    }

    marks = typed[at].marks else continue
    index = typed[at].index
    if is_marked[line] {
      reading.skipped.push(SkippedRow { row_number: index, reason: :already_marked })
    } else if teacher_copy.set_lines.has(line) {
      reading.lines[line] = scansion.scan(marks, rows[index], teacher_copy.lines[line], slip)
    } else {
      left_out.push(SkippedRow { row_number: index, reason: :not_set(line) })
    }

    is_marked[line] = true
  }

  // A key with nothing in the set lines has a refusal of its own.
  if author == :student and not reading.has_stresses() { reading.skipped.append(left_out) }

  // This comes after the scans, which replace whole lines, since any copy of a line may have them.
  for at, line in placed {
    if not teacher_copy.set_lines.has(line) { continue }
    if typed[at].slash_count > teacher_copy.lines[line].slash_count() {
      reading.lines[line].has_added_slashes = true
    }
  }

  reading.skipped.sort_by(row => row.row_number)
  reading
}
