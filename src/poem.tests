import ./fixtures { poem_of }

fn divided(text: Str) -> Text {
  poem = parse(text) else return "no verse"
  poem.lines.map(line => line.syllables.map(each => each.text).join(" ")).join(" / ")
}

test "spaces, hyphens, dots and dashes divide syllables" {
  expect divided("Shall I com-pare  thee") == "Shall I com- pare thee"
  expect divided("sum·mer's\tday—then--night") == "sum· mer's day— then-- night"
}

test "an underscore joins two words in one syllable" {
  expect divided("Th'_ex-pense") == "Th'_ex- pense"
}

test "punctuation isn't a syllable, but an ampersand is" {
  expect divided("\" Be-cause — I could not !") == "\"Be- cause— I could not!"
  expect divided("shoul-der, & what art") == "shoul- der, & what art"
}

test "comments and rows without letters aren't verse" {
  expect divided("\u{feff}# Title\r\none\r\n\r\n* * *\r\n  # II\r\ntwo") == "one / two"
  expect divided(each("", "\n", "# Title", "- - -")) == "no verse"
}

test "a blank row starts a new stanza, and a comment doesn't" {
  poem = poem_of("a\n# note\nb\nc\n\nd\ne")
  expect poem.lines.map(line => line.place_in_stanza) == [0, 1, 2, 0, 1]
}

test "letters leave out case, accents and punctuation" {
  expect letters_of("Bless-èd, ’tis ﬁne!") == "blessedtisfine".char_list()
}

// Calls `check` with each character in `first..=last`.
fn for_each_character(first: u32, last: u32, check: fn(Str)) {
  for code in first..=last {
    if Char.of(code) is some(c) { check("{c}") }
  }
}

test "no character has other letters in another case" {
  for_each_character(0, 0x1ffff, text => {
    // Greek writes its iota subscript as an accent in small letters, but as a letter in capitals.
    if unicode.nfd(text).contains("\u{345}") { return }
    expect letters_of(unicode.upper(text)) == letters_of(text)
    expect letters_of(unicode.lower(text)) == letters_of(text)
  })
}

test "no accent, apostrophe or stress sign of the Latin alphabet is a letter" {
  for_each_character(0xa0, 0x36f, text => {
    // A raised letter, such as ʰ, stands for the plain one.
    is_plain = unicode.nfkd(text) == text
    if is_plain and text.chars.all(c => unicode.script(c) != :latin) {
      expect letters_of(text) == []
    }
  })
}

test "a syllable's name has no punctuation around it" {
  expect syllables_of("(sum-mer's, & day?)").map(each => "{each.name()}")
    == ["sum", "mer's", "&", "day"]
}

test "dividing a line keeps all its letters" (text: Text) {
  poem = parse(text) else return
  for line in poem.lines {
    expect line.syllables.sum(each => each.letter_count) == line.letters.size
  }

  if not text.has('#') {
    expect poem.lines.flat_map(line => line.letters) == letters_of(text)
  }
}
