// The two beats, and the ways to type them.

pub table Beat | symbol: Str {
  strong       | "/"
  weak         | "x"
}

// Word processors turn an apostrophe into a curly quote, so those count too.
pub table beat_typed_as(text: Str) -> Beat? {
  "/" or "'" or "‘" or "’" or "´"        => :strong
  "x" or "X" or "×" or "u" or "U" or "˘" => :weak
  else                                   => none
}

pub fn Beat.opposite(self) -> Beat {
  if self == :strong { :weak } else { :strong }
}
