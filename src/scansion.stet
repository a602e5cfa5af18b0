// What a student heard in one line: a row of marks, laid over the syllables below it.
import ./attach { Span }
import ./beats { Beat }
import ./columns
import ./poem

pub data Mark { column: Size, beat: Beat }

// `bars` and `unknown` hold columns. An unknown character is one that's neither a mark nor a bar.
pub data MarkRow { marks: List<Mark> = [], bars: List<Size> = [], unknown: List<Size> = [] }

// One syllable as a student heard it. Its stress is none if it's unmarked.
pub data Heard { stress: Beat? = none, has_bar_before: Bool = false }

// A mark that wasn't right over the syllable that it was given to.
pub data Move { mark: Mark, syllable: Size }

pub data Scansion {
  heard: List<Heard>,
  moves: List<Move> = [],
  strays: List<Mark> = [],  // The marks that no syllable could take.
  unknown: List<Size> = [],
}

pub fn Scansion.unmarked(line: poem.Line) -> Scansion {
  Scansion { heard: List.filled(line.syllables.size, Heard {}) }
}

pub fn Scansion.has_stresses(self) -> Bool { @heard.any(each => each.stress is not none) }

pub fn MarkRow.of(row: Str) -> MarkRow {
  var found = MarkRow {}
  for glyph in columns.glyphs_of(row) {
    if beats.beat_typed_as(glyph.text) is some(beat) {
      found.marks.push(Mark { column: glyph.column, beat })
    } else if glyph.text == "|" {
      found.bars.push(glyph.column)
    } else {
      found.unknown.push(glyph.column)
    }
  }

  found
}

// Finds the teacher's syllables in the student's copy of a line, which has the same letters.
fn spans_in(verse: Str, line: poem.Line) -> List<Span> {
  var letters = List<Span>()
  for glyph in columns.glyphs_of(verse) {
    span = Span { first: glyph.column, last: glyph.column + max(glyph.width - 1, 0) }
    letters.grow_by(poem.letters_of(glyph.text).size, span)
  }

  var spans = List<Span>(), start = 0
  for syllable in line.syllables {
    end = start + syllable.letter_count
    spans.push(Span { first: letters[start].first, last: letters[end - 1].last })
    start = end
  }

  spans
}

// Returns how many syllables have their middles at or before the column.
fn syllables_before(column: Size, spans: [Span]) -> Size {
  spans.count(span => span.first + span.last <= 2 * column)
}

// Returns how many syllables come before a bar in a row of marks. The marks on each side of it
// count for more than its column, so that it stays between them when they're moved.
fn place_bar(bar: Size, spans: [Span], marks: [Mark?]) -> Size {
  earliest = (marks.find_last_where(found => found is some(mark) and mark.column < bar) else -1) + 1
  latest = marks.find_where(found => found is some(mark) and mark.column > bar) else spans.size
  syllables_before(bar, spans).clamp(earliest, latest)
}

fn lay_over(row: MarkRow, spans: [Span], verse_bars: [Size], slip: Size) -> Scansion {
  // A syllable's stress is that of the mark attached to it, and every other mark is a stray.
  spec attached = attach.attach(row.marks.map(mark => mark.column), spans, slip)
  claim result.heard.size == spans.size
  claim every syllable, found in attached {
    result.heard[syllable].stress == found.map(index => row.marks[index].beat)
  }

  claim every index, mark in row.marks { attached.has(some(index)) or result.strays.has(mark) }

  indexes = attach.attach(row.marks.map(mark => mark.column), spans, slip)
  marks = indexes.map(found => found.map(index => row.marks[index]))
  bars = row.bars.map(bar => place_bar(bar, spans, marks))
    + verse_bars.map(bar => syllables_before(bar, spans))

  var heard = List<Heard>(), moves = List<Move>(), strays = List<Mark>()
  for syllable, found in marks {
    heard.push(Heard { stress: found?.beat, has_bar_before: syllable > 0 and bars.has(syllable) })
    if found is some(mark) and spans[syllable].distance_to(mark.column) > 0 {
      moves.push(Move { mark, syllable })
    }
  }

  for index, mark in row.marks {
    if not indexes.has(some(index)) { strays.push(mark) }
  }

  Scansion { heard, moves, strays, unknown: row.unknown }
}

// `verse` is the student's copy of `line`. It may have bars of its own between its words.
pub fn scan(row: MarkRow, verse: Str, line: poem.Line, slip: Size) -> Scansion {
  require poem.letters_of(verse) == line.letters

  lay_over(row, spans_in(verse, line), MarkRow.of(verse).bars, slip)
}
