// The two beats, and the ways to type them.

pub table Beat | symbol: Str {
  strong       | "/"
  weak         | "x"
}

// Word processors turn an apostrophe into a curly quote, so those count too.
pub table beat_typed_as(text: Str) -> Beat? {
  "/" or "'" or "‘" or "’" or "´"        => :strong
  "x" or "X" or "×" or "u" or "U" or "˘" => :weak
  else                                   => none
}

pub fn Beat.opposite(self) -> Beat {
  if self == :strong { :weak } else { :strong }
}

// Whose file a mark is in. The teacher's is the key.
pub type Author = student | teacher

// What a mark says about its syllable.
pub table Sign | symbol: Str | beat: Beat? | label: Str {
  strong       | "/"         | :strong     | "strong"
  weak         | "x"         | :weak       | "weak"
  either       | "?"         | none        | "?"
}

pub fn Beat.sign(self) -> Sign {
  if self == :strong { :strong } else { :weak }
}

pub fn sign_typed_as(text: Str, author: Author) -> Sign? {
  // Everyone types the beats alike, and only the key can say that either is right.
  claim result?.beat == beat_typed_as(text)
  claim (result == :either) == (text == "?" and author == :teacher)

  if author == :teacher and text == "?" { return :either }
  beat_typed_as(text)?.sign()
}
