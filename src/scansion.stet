// What a student heard in one line: a row of marks, laid over the syllables below it.
part proofs/scansion

import ./attach { Span }
import ./beats { Author, Beat, Sign }
import ./columns
import ./grid { Cell }
import ./poem
import ./remark

pub data Mark { column: Size, sign: Sign }

// `bars` and `unknown` hold columns. An unknown character is one that's neither a mark nor a bar.
// Nothing is kept from the remark but the column where it starts.
pub type MarkRow {
  pub readonly marks: List<Mark>,
  pub readonly bars: List<Size>,
  pub readonly unknown: List<Size>,
  pub readonly remark_column: Size?,
}
  claim is_left_to_right(@marks.map(mark => mark.column))

pub spec fn MarkRow.has_stress(self) -> Bool { @marks.any(mark => mark.sign != :either) }

spec fn is_left_to_right(positions: [Size]) -> Bool {
  every later, column in positions {
    every earlier in 0..later { positions[earlier] <= column }
  }
}

// One syllable as a student heard it. Its sign is none if it's unmarked.
pub data Heard { sign: Sign? = none, has_bar_before: Bool = false }

// Returns none for the key's `?` too.
pub fn Heard.stress(self) -> Beat? { @sign?.beat }

pub fn Heard.cell(self) -> Cell {
  Cell { text: @sign?.symbol else ".", has_bar_before: @has_bar_before }
}

// A mark that wasn't right over the syllable that it was given to.
pub data Move { mark: Mark, syllable: Size }

pub data Scansion {
  heard: List<Heard>,
  moves: List<Move> = [],
  strays: List<Mark> = [],  // The marks that no syllable could take.
  unknown: List<Size> = [],
  remark_column: Size? = none,
  has_added_slashes: Bool = false,  // In the verse itself, beyond any that the teacher's copy has.
}

pub fn Scansion.unmarked(line: poem.Line) -> Scansion {
  Scansion { heard: List.filled(line.syllables.size, Heard {}) }
}

pub fn Scansion.has_stresses(self) -> Bool { @heard.any(each => each.stress() is not none) }

// Whether the feedback has a stress to draw, or a stray to tell of.
pub spec fn Scansion.shows_marks(self) -> Bool {
  @heard.any(each => each.stress() is not none) or @strays.size > 0
}

// Something that was typed in or above a line, and wasn't counted.
pub type Uncounted = stray(Mark) | unknown(column: Size) | remark(column: Size) | added_slashes

// The notes, the warnings and the key's refusal all go by this list, which is in the notes' order.
pub fn Scansion.uncounted(self) -> List<Uncounted> {
  claim result.is_empty()
    == (@strays.size + @unknown.size == 0 and @remark_column is none and not @has_added_slashes)

  var found = List<Uncounted>()
  for mark in @strays { found.push(:stray(mark)) }
  for column in @unknown { found.push(:unknown(column)) }
  if @remark_column is some(column) { found.push(:remark(column)) }
  if @has_added_slashes { found.push(:added_slashes) }
  found
}

pub fn MarkRow.of(row: Str, author: Author = :student) -> MarkRow {
  // Every visible character before the remark is kept once, and each mark has the sign and column
  // that it was typed in.
  spec typed = columns.glyphs_of(row)
  spec visible = typed[..remark.start_in(typed)]
  claim result.marks.size + result.bars.size + result.unknown.size == visible.size
  claim result.marks.size
    == visible.count(glyph => beats.sign_typed_as(glyph.text, author) is not none)
  claim every glyph in visible {
    if beats.sign_typed_as(glyph.text, author) is some(sign) {
      result.marks.has(Mark { column: glyph.column, sign })
    }
  }

  // Every mark lies to the left of every word, so none is in a word or a remark.
  claim every first, glyph in typed {
    every end in 0..=typed.size {
      if remark.is_word_at(typed, first, end) {
        result.remark_column is not none and result.marks.all(mark => mark.column < glyph.column)
      }
    }
  }

  // A quotation mark is never a stress if it shares its piece with a letter that isn't a mark.
  claim every first, glyph in typed {
    every end in 0..=typed.size {
      if remark.is_quoted_at(typed, first, end) {
        result.marks.all(mark => mark.column < glyph.column)
      }
    }
  }

  var marks = List<Mark>(), bars = List<Size>(), unknown = List<Size>()
  glyphs = columns.glyphs_of(row)
  remark_start = remark.start_in(glyphs)
  for at, glyph in glyphs[..remark_start] {
    invariant marks.size + bars.size + unknown.size == at
    invariant every mark in marks {
      every later in at..glyphs.size { mark.column <= glyphs[later].column }
    }

    if beats.sign_typed_as(glyph.text, author) is some(sign) {
      marks.push(Mark { column: glyph.column, sign })
    } else if glyph.text == "|" {
      bars.push(glyph.column)
    } else {
      unknown.push(glyph.column)
    }
  }

  MarkRow { marks, bars, unknown, remark_column: glyphs.get(remark_start)?.column }
}

// Finds the teacher's syllables in the student's copy of a line, which has the same letters.
fn spans_in(verse: Str, line: poem.Line) -> List<Span> {
  claim result.size == line.syllables.size
  claim is_left_to_right(result.map(span => span.first))

  var letters = List<Span>()
  glyphs = columns.glyphs_of(verse)
  for at, glyph in glyphs {
    invariant every letter in letters {
      every later in at..glyphs.size { letter.first <= glyphs[later].column }
    }

    invariant is_left_to_right(letters.map(letter => letter.first))

    span = Span { first: glyph.column, last: glyph.column + max(glyph.width - 1, 0) }
    letters.grow_by(poem.letters_of(glyph.text).size, span)
  }

  var spans = List<Span>(), start = 0
  for syllable in line.syllables {
    invariant start >= 0 and every span in spans {
      every later in start..letters.size { span.first <= letters[later].first }
    }

    end = start + syllable.letter_count
    spans.push(Span { first: letters[start].first, last: letters[end - 1].last })
    start = end
  }

  spans
}

// Returns how many syllables have their middles at or before the column.
fn syllables_before(column: Size, spans: [Span]) -> Size {
  spans.count(span => span.first + span.last <= 2 * column)
}

// Returns how many syllables come before a bar in a row of marks. The marks on each side of it
// count for more than its column, so that it stays between them when they're moved.
fn place_bar(bar: Size, spans: [Span], marks: [Mark?]) -> Size {
  earliest = (marks.find_last_where(found => found is some(mark) and mark.column < bar) else -1) + 1
  latest = marks.find_where(found => found is some(mark) and mark.column > bar) else spans.size
  syllables_before(bar, spans).clamp(earliest, latest)
}

// Each mark with this sign that was typed is on a syllable or a stray. None is both, and none is
// made up.
spec fn Scansion.accounts_for(self, row: MarkRow, sign: Sign) -> Bool {
  @heard.count(each => each.sign == sign) + @strays.count(mark => mark.sign == sign)
    == row.marks.count(mark => mark.sign == sign)
}

fn lay_over(row: MarkRow, spans: [Span], verse_bars: [Size], slip: Size) -> Scansion {
  proved require is_left_to_right(spans.map(span => span.first))

  // A syllable's sign and stress are those of the mark attached to it, and every other mark is a
  // stray.
  spec attached = attach.attach(row.marks.map(mark => mark.column), spans, slip)
  claim result.heard.size == spans.size
  claim every syllable, found in attached {
    result.heard[syllable].sign == found.map(index => row.marks[index].sign)
      and result.heard[syllable].stress() == result.heard[syllable].sign?.beat
  }

  claim every index, mark in row.marks { attached.has(some(index)) or result.strays.has(mark) }

  claim every mark in result.strays {
    any index, typed in row.marks { typed == mark and not attached.has(some(index)) }
  }

  claim every sign: Sign { result.accounts_for(row, sign) }
  claim result.unknown == row.unknown

  // The moves are just the attached marks that aren't over their syllables, once each.
  claim every syllable, span in spans {
    if attached[syllable] is some(index)
        and not span.first <= row.marks[index].column <= span.last {
      result.moves.has(Move { mark: row.marks[index], syllable })
    }
  }

  claim every at, move in result.moves {
    attached.get(move.syllable) is some(some(index))
      and move.mark == row.marks[index]
      and not spans[move.syllable].first <= move.mark.column <= spans[move.syllable].last
      and every earlier in 0..at { result.moves[earlier].syllable < move.syllable }
  }

  // On the page, marks never cross on the way to their syllables, nor go further than the slip.
  claim every later in 0..spans.size {
    every earlier in 0..later {
      if attached[earlier] is some(a) and attached[later] is some(b) {
        a != b
          and row.marks[a].column <= row.marks[b].column
          and spans[earlier].first <= spans[later].first
      }
    }
  }

  claim every syllable, span in spans {
    if attached[syllable] is some(index) {
      span.first - slip <= row.marks[index].column <= span.last + slip
    }
  }

  indexes = attach.attach(row.marks.map(mark => mark.column), spans, slip)
  marks = indexes.map(found => found.map(index => row.marks[index]))
  bars = row.bars.map(bar => place_bar(bar, spans, marks))
    + verse_bars.map(bar => syllables_before(bar, spans))

  var heard = List<Heard>(), moves = List<Move>(), strays = List<Mark>()
  for syllable, found in marks {
    invariant every move in moves { move.syllable < syllable }

    heard.push(Heard { sign: found?.sign, has_bar_before: syllable > 0 and bars.has(syllable) })

    if found is some(mark) and spans[syllable].distance_to(mark.column) > 0 {
      moves.push(Move { mark, syllable })
    }
  }

  for index, mark in row.marks {
    invariant every sign: Sign {
      strays.count(stray => stray.sign == sign) + attached_below(indexes, row.marks, sign, index)
        == row.marks[..index].count(typed => typed.sign == sign)
    }

    proof attached_once(indexes, row.marks, :strong, index)
    proof attached_once(indexes, row.marks, :weak, index)
    proof attached_once(indexes, row.marks, :either, index)
    if not indexes.has(some(index)) { strays.push(mark) }
  }

  proof all_attached(indexes, row.marks, heard, :strong)
  proof all_attached(indexes, row.marks, heard, :weak)
  proof all_attached(indexes, row.marks, heard, :either)

  Scansion { heard, moves, strays, unknown: row.unknown, remark_column: row.remark_column }
}

// `verse` is the student's copy of `line`. Its bars count, unless they were all copied from it.
pub fn scan(row: MarkRow, verse: Str, line: poem.Line, slip: Size) -> Scansion {
  require poem.letters_of(verse) == line.letters
  claim result.heard.size == line.syllables.size and result.unknown == row.unknown
  claim every sign: Sign { result.accounts_for(row, sign) }
  claim if row.has_stress() { result.shows_marks() }

  var bars = columns.glyphs_of(verse).filter(glyph => glyph.text == "|").map(glyph => glyph.column)
  if not bars.is_empty() and line.has_all_bars_of(verse) { bars.clear() }
  lay_over(row, spans_in(verse, line), bars, slip)
}
