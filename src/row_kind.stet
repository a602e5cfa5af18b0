// Tells the rows of a reading or a key apart, by what each one has in it.
import unicode
import ./beats { Author }
import ./columns
import ./poem { Poem }
import ./remark
import ./scansion { MarkRow }
import ./typed_line { Choices }

pub type RowKind =
  | blank
  | marks(MarkRow)
  | verse(lines: Choices)  // It has the letters of these lines of the poem.
  | unreadable_marks       // It seems meant as marks, as "- - / -" and "w s w s" do.
  | other_text

// `number` counts from 1, as an editor does.
pub data FileRow { number: Int, text: Str, kind: RowKind }

pub spec fn RowKind.has_stress(self) -> Bool { self is :marks(row) and row.has_stress() }

// Tells a row such as "- - / - - /" from a name, a title or a date, whose x's, u's, apostrophes and
// slashes aren't meant as marks. Words have several different letters, and their marks touch them,
// though a quotation mark may come after other punctuation.
fn has_marks_outside_words(text: Str, author: Author) -> Bool {
  glyphs = columns.glyphs_of(text)
  var has_marks = false, other_letters = Set<Char>()
  for piece in columns.pieces_of(glyphs) {
    is_word = remark.is_word(piece)
    for at, glyph in piece {
      if beats.sign_typed_as(glyph.text, author) is none {
        other_letters.extend(poem.letters_of(glyph.text))
        continue
      }

      has_marks = true
      if is_word and remark.is_quote(glyph) { continue }
      touches_letter =
        [at - 1, at + 1].any(beside => piece.get(beside) is some(other) and remark.is_letter(other))
      if not touches_letter { return true }
    }
  }

  has_marks and other_letters.size <= 1
}

const most_characters_in_signs = 6  // Enough for two signs such as "tee" and "DUM".

// Tells a row such as "w s w s" or "da DUM da DUM", which may have no marks at all, from words. It
// spaces out the same few characters again and again. A divider such as "* * *" has only one.
fn is_other_notation(text: Str) -> Bool {
  characters = columns.glyphs_of(text).map(glyph => Text(glyph.text)).filter(each => each != "|")
  different = Set.of(characters).size
  unicode.words(text).size >= 3
    and 2 <= different <= most_characters_in_signs
    and characters.size >= 2 * different
}

// Verse can be mostly x's and u's, and a row of marks can have a typing mistake in it. So a row
// that mixes marks with other characters is looked for in the poem first.
fn classify(text: Str, lines_by_letters: Map<List<Char>, List<Size>>, author: Author) -> RowKind {
  row = MarkRow.of(text, author)
  known = row.marks.size + row.bars.size
  has_remark = row.remark_column is not none
  if row.unknown.is_empty() and not has_remark {
    return if known == 0 { :blank } else { :marks(row) }
  }

  if lines_by_letters.get(poem.letters_of(text)) is some(lines) { return :verse(lines) }

  // Weak marks alone before a word may be the start of a name, such as "Xu Li".
  may_be_name = has_remark and not row.marks.any(mark => mark.sign == :strong)
  if known >= row.unknown.size and not may_be_name { return :marks(row) }
  if has_marks_outside_words(text, author) or is_other_notation(text) {
    :unreadable_marks
  } else {
    :other_text
  }
}

pub fn classify_all(rows: [Str], teacher_copy: Poem, author: Author) -> List<FileRow> {
  from rows

  var lines_by_letters = Map<List<Char>, List<Size>>()
  for index, line in teacher_copy.lines {
    lines_by_letters.get_or_insert(line.letters, []).push(index)
  }

  List.filled_by(rows.size, at => {
    FileRow { number: at + 1, text: rows[at], kind: classify(rows[at], lines_by_letters, author) }
  })
}
