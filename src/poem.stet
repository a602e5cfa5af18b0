// The teacher's divided copy of a poem, as in "Shall I com-pare thee to a sum-mer's day?".
import unicode
import ./line_range { LineRange }

pub data Syllable {
  text: Text,  // As the teacher typed it, with its hyphen and any punctuation.
  letter_count: Size,
}

pub data Line {
  syllables: List<Syllable>,
  letters: List<Char>,
  place_in_stanza: Size,  // Counts from 0.
}

// `set_lines` are those that the class was asked to mark. The others are kept, since a student may
// copy them too.
pub data Poem { lines: List<Line>, set_lines: LineRange } where set_lines.last < lines.size

pub spec fn Poem.leaves_out(self, line: Int) -> Bool {
  0 <= line < @set_lines.first or @set_lines.last < line < @lines.size
}

// Returns none if the range goes past the last line.
pub fn Poem.with_set_lines(self, range: LineRange) -> Poem? {
  claim (result is none) == (range.last >= @lines.size)
  claim if result is some(poem) { poem.lines == @lines and poem.set_lines == range }

  if range.last < @lines.size { Poem { lines: @lines, set_lines: range } } else { none }
}

// Returns what has to match for two copies of a line to be the same line. Case, accents, spacing
// and punctuation are left out, since students retype them freely.
pub fn letters_of(text: Str) -> List<Char> {
  var spoken = ""
  for c in unicode.nfkd(text).chars {
    if is_spoken(c) { spoken.push_char(c) }
  }

  // Folding alone would keep the Turkish ı apart from its capital, I.
  unicode.fold_full(unicode.upper(spoken)).char_list()
}

// Unicode calls some apostrophes and stress signs letters, such as ʼ and ˈ.
fn is_modifier(c: Char) -> Bool { c is '\u{2b0}'..='\u{2ff}' }

// An ampersand is read aloud as "and".
fn is_spoken(c: Char) -> Bool {
  unicode.is_letter(c) and not is_modifier(c) or unicode.is_digit(c) or c == '&'
}

fn is_divider(c: Char) -> Bool { c is '-' | '·' | '‐'..='―' }

// Returns the syllable without the punctuation around it, for use in a sentence.
fn Syllable.name(self) -> Str {
  unicode.trim_where(@text, c => c != '&' and unicode.is_punctuation_or_symbol(c) or c.is_space())
}

// Names a syllable by its number too, since a line may have the same one twice.
pub fn Line.mention(self, syllable: Size) -> Text {
  "\"{@syllables[syllable].name()}\" (syllable {syllable + 1})"
}

pub fn Line.has_fewer_slashes_than(self, verse: Str) -> Bool {
  verse.has('/') and @syllables.sum(syllable => syllable.text.count("/")) < verse.count("/")
}

// Returns how many letters come before each bar, which doesn't depend on spacing or punctuation.
fn bar_places(text: Str) -> Set<Int> {
  var places = Set<Int>(), letter_count = 0
  parts = text.split('|').list()
  for part in parts[..parts.size - 1] {
    letter_count += letters_of(part).size
    places.add(letter_count)
  }

  places
}

// Whether the teacher's line has a bar wherever a copy of it does, as it may for a pause.
pub fn Line.has_all_bars_of(self, verse: Str) -> Bool {
  bar_places(@syllables.map(syllable => syllable.text).join("")).has_all(bar_places(verse))
}

// Cuts a line at each space, and after each hyphen or dash.
fn fragments_of(text: Str) -> List<Text> {
  var fragments = List<Text>()
  for word in unicode.words(text) {
    var fragment = ""
    for c in word.chars {
      fragment.push_char(c)
      if is_divider(c) { fragments.push(replace(edit fragment, "")) }
    }

    if not fragment.is_empty() { fragments.push(fragment) }
  }

  fragments
}

// A fragment with no letters, such as a dash, isn't a syllable. It's kept with the one beside it.
fn syllables_of(text: Str) -> List<Syllable> {
  var syllables = List<Syllable>(), opening = ""
  for fragment in fragments_of(text) {
    letter_count = letters_of(fragment).size
    if letter_count > 0 {
      syllables.push(Syllable { text: replace(edit opening, "") + fragment, letter_count })
    } else if edit syllables.last() is some(previous) {
      previous.text.add(fragment)
    } else {
      opening.add(fragment)
    }
  }

  syllables
}

// A row with no syllables ends a stanza, and every line is set. Returns none if the text has no
// verse.
pub fn parse(text: Str) -> Poem? {
  var lines = List<Line>(), place_in_stanza: Size = 0
  for row in text.lines() {
    if unicode.trim(row).starts_with("#") { continue }
    syllables = syllables_of(row)
    if syllables.is_empty() {
      place_in_stanza = 0
      continue
    }

    letters = syllables.flat_map(each => letters_of(each.text))
    lines.push(Line { syllables, letters, place_in_stanza })
    place_in_stanza += 1
  }

  if lines.is_empty() { return none }
  set_lines = LineRange { first: 0, last: lines.size - 1 }
  Poem { lines, set_lines }
}
