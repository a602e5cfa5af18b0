import ./fixtures { poem_of }

fn near(verses: [Text], row: Str) -> List<Size> {
  teacher_copy = poem_of(verses.join("\n"))
  NearLines.of(teacher_copy.lines).to(poem.letters_of(row))
}

test "two letters may be wrong, but not three" {
  verses: List<Text> = ["And miles to go", "The woods", "And miles to go"]
  expect near(verses, each("And mlies to go", "A miles to go", "12 And miles to go")) == [0, 2]
  expect near(verses, each("And mlies to g", "miles to go", "123 And miles to go")) == []
}

fn distance(a: [Letter], b: [Letter]) -> Int {
  if a.is_empty() or b.is_empty() { return a.size + b.size }
  changed = distance(a[1..], b[1..]) + if a[0] == b[0] { 0 } else { 1 }
  min(changed, 1 + min(distance(a[1..], b), distance(a, b[1..])))
}

type Letter = a | b | c
type Word = List<Letter> where 1 <= it.size <= 6
type Words = List<Word> where 1 <= it.size <= 12

fn spelled(word: Word) -> Text { word.map(letter => letter.name).join("") }

test "the near lines are just those that are two edits away or less" (lines: Words, row: Word) {
  expect near(lines.map(line => spelled(line)), spelled(row))
    == List.filled_by(lines.size, at => at).filter(at => distance(lines[at], row) <= 2)
}
