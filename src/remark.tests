import ./beats { Author }
import ./fixtures { heard, poem_of, reading_of }
import ./notation { written }
import ./reading

test "a remark starts where its first word's piece does" {
  (row, column) = each(("x / ok", 4), ("x /\t(/so)", 8), ("x /\u{a0}xü", 4), ("x / 1/8", 4))
  line = reading_of("{row}\nThe woods are lovely").lines[0]
  expect written(line.heard) == "x/..." and line.remark_column == column
}

test "a single wrong letter, or a run of x's and u's, isn't a word" {
  line = reading_of("/ {each("o", "ß", "xX", "u/U", "o/")}       /\nThe woods are lovely").lines[0]
  expect line.remark_column is none and line.heard.count(each => each.stress() == :strong) >= 2
}

test "quotation marks with no other letters than x and u are still stresses" {
  row = each("x   '     x   '", "u   ‘     U   ’", "  x'      x  '")
  expect heard("{row}\nThe woods are lovely") == "x/x/. .... ...."
  expect heard("{each("x ' x '", " x'x'")}\na b c d", "a b c d") == "x/x/"
}

test "a bar in a remark isn't counted" {
  expect heard("x  |/     or | not\nThe woods are lovely") == "x|/... .... ...."
}

type Visible = Int where 33 <= it <= 126

fn spelled(codes: [Visible]) -> Text { codes.map(code => "{Char(u8(code))}").join("") }

// Any piece that has these two letters is a word, whatever else is in it.
data Word { other: Int, second: Int, around: [List<Visible>; 3], is_reversed: Bool }

fn Word.text(self) -> Text {
  others = ["a", "n", "Y", "é", "ü", "詩"]
  seconds = ["x", "u", "X", "U", "s", "é"]
  var letters = [others[@other.floor_mod(6)], seconds[@second.floor_mod(6)]]
  if @is_reversed { letters.reverse() }
  spelled(@around[0]) + letters[0] + spelled(@around[1]) + letters[1] + spelled(@around[2])
}

type FewMarks = List<beats.Beat> where it.size <= 5

test "whatever I write after my marks, I'm given just the stresses that I marked" (
  marks: FewMarks,
  word: Word,
  more: List<List<Visible>>,
) {
  row = marks.map(mark => "{mark.symbol}   ").join("")
  comment = ([word.text()] + more.map(piece => spelled(piece))).join(" ")

  // With this slip, a mark anywhere in the remark could reach a syllable.
  teacher_copy = poem_of("one two six ten red hen")
  student =
    reading.parse("{row}{comment}\none two six ten red hen", teacher_copy, comment.size + 24)
  meant = if marks.has(:strong) { row.replace(" ", "") } else { "" }
  expect written(student.lines[0].heard) == meant.pad_end(6, '.')
  expect student.lines[0].strays == []
  expect marks.is_empty() or student.has_uncounted_marks()
}

table Punctuation | text: Str {
  straight        | "'"
  opening         | "‘"
  closing         | "’"
  stop            | "."
  comma           | ","
  exclamation     | "!"
  dash            | "—"
  bracket         | "("
}

table Stem   | text: Str {
  one_letter | "I"
  accented   | "à"
  digit      | "2"
  with_marks | "lux"
  plain      | "tree"
}

data QuotedWord { before: List<Punctuation>, stem: Stem, after: List<Punctuation> }

fn QuotedWord.text(self) -> Text {
  @before.map(each => each.text).join("") + @stem.text + @after.map(each => each.text).join("")
}

test "however its words are quoted, a row of text changes nothing in a reading or the key" (
  words: List<QuotedWord>,
  author: Author,
) {
  row = (words.map(word => word.text()) + ["by William Blake"]).join(" ")
  (first, second) = ("The woods are lovely", "x   '\nAnd miles to go\nAnd miles to go")
  plain = reading_of("{first}\n{second}", author: author)
  for text in ["{row}\n{first}\n{second}", "{first}\n{row}\n{second}", "{first}\n{second}\n{row}"] {
    expect reading_of(text, author: author) == plain
  }
}
