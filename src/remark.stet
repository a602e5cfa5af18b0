// Finds where a student stops typing marks and starts to write. The first word in a row and
// everything after it are a remark, whose x's, u's, apostrophes and slashes aren't marks.
import ./beats
import ./columns { Glyph }
import ./poem

pub fn is_letter(glyph: Glyph) -> Bool { not poem.letters_of(glyph.text).is_empty() }

pub fn is_quote(glyph: Glyph) -> Bool { glyph.text is "'" | "‘" | "’" }

// One wrong letter is a typing mistake, unless it's quoted, and "xx" or "uu" is two marks.
pub fn is_word(piece: [Glyph]) -> Bool {
  piece.any(glyph => beats.beat_typed_as(glyph.text) is none and is_letter(glyph))
    and (piece.count(glyph => is_letter(glyph)) >= 2 or piece.any(glyph => is_quote(glyph)))
}

spec fn has_space_before(glyphs: [Glyph], at: Int) -> Bool {
  not (0 < at < glyphs.size and glyphs[at - 1].touches(glyphs[at]))
}

// Whether the characters from `start` up to `end` are a piece between spaces.
spec fn is_piece_at(glyphs: [Glyph], start: Int, end: Int) -> Bool {
  0 <= start < end <= glyphs.size
    and has_space_before(glyphs, start)
    and has_space_before(glyphs, end)
    and (every at in start + 1..end { not has_space_before(glyphs, at) })
}

pub spec fn is_word_at(glyphs: [Glyph], start: Int, end: Int) -> Bool {
  is_piece_at(glyphs, start, end) and is_word(glyphs[start..end])
}

// Whether they're a piece with a quotation mark and a letter that isn't a mark. This doesn't call
// `is_word`, since it's a check on it.
pub spec fn is_quoted_at(glyphs: [Glyph], start: Int, end: Int) -> Bool {
  is_piece_at(glyphs, start, end)
    and glyphs[start..end].any(glyph => glyph.text == "'" or glyph.text == "‘" or glyph.text == "’")
    and glyphs[start..end].any(
      glyph => is_letter(glyph) and beats.beat_typed_as(glyph.text) is none
    )
}

// Returns how many of a row's characters come before its remark, which is all of them if it has
// none.
pub fn start_in(glyphs: [Glyph]) -> Size {
  // A remark starts with a word, and no word comes before it.
  claim result <= glyphs.size
  claim result == glyphs.size or any end in 0..=glyphs.size { is_word_at(glyphs, result, end) }
  claim every first in 0..result {
    every end in 0..=glyphs.size { not is_word_at(glyphs, first, end) }
  }

  claim every first in 0..result {
    every end in 0..=glyphs.size { not is_quoted_at(glyphs, first, end) }
  }

  var start: Size = 0
  while start < glyphs.size {
    invariant start <= glyphs.size and has_space_before(glyphs, start)

    end = columns.end_of_piece(glyphs, start)
    if is_word(glyphs[start..end]) { return start }
    start = end
  }

  glyphs.size
}
