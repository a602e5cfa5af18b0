// Where each character of a typed row appears on the student's screen.
import unicode

const tab_width = 8

// One visible character. Columns count from 0.
pub data Glyph { text: Str, column: Size, width: Size }

pub fn Glyph.touches(self, other: Glyph) -> Bool {
  @column + @width == other.column or other.column + other.width == @column
}

pub fn glyphs_of(row: Str) -> List<Glyph> {
  // They run from left to right, and none overlaps another.
  claim every later, glyph in result {
    every earlier in 0..later {
      result[earlier].column + result[earlier].width <= glyph.column
    }
  }

  var glyphs = List<Glyph>(), column: Size = 0
  for text in unicode.graphemes(row) {
    invariant every glyph in glyphs { glyph.column + glyph.width <= column }

    width = if text == "\t" { tab_width - column % tab_width } else { unicode.display_width(text) }
    if not unicode.trim(text).is_empty() { glyphs.push(Glyph { text, column, width }) }
    column += width
  }

  glyphs
}

// A piece is a run of characters with no space in it. Returns the index after the one that starts
// here.
pub fn end_of_piece(glyphs: [Glyph], start: Size) -> Size {
  require start < glyphs.size
  claim start < result <= glyphs.size
  claim every at in start + 1..result { glyphs[at - 1].touches(glyphs[at]) }
  claim result == glyphs.size or not glyphs[result - 1].touches(glyphs[result])

  for at in start + 1..glyphs.size {
    if not glyphs[at - 1].touches(glyphs[at]) { return at }
  }

  glyphs.size
}

pub fn pieces_of(glyphs: [Glyph]) -> List<[Glyph]> {
  var pieces = List<[Glyph]>(), start: Size = 0
  while start < glyphs.size {
    end = end_of_piece(glyphs, start)
    pieces.push(glyphs[start..end])
    start = end
  }

  pieces
}

test "tabs, accents and wide characters take the room that they do on a screen" {
  expect glyphs_of("a\tb \tc").map(glyph => glyph.column) == [0, 8, 16]
  expect glyphs_of("e\u{301}é\u{a0}詩x").map(glyph => glyph.column) == [0, 1, 3, 5]
}
