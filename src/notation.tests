// A short way to write what was heard in tests, as in "x/|.x", where a dot is an unmarked syllable.
import ./beats
import ./scansion { Heard }

pub fn written(heard: [Heard]) -> Text {
  var text = ""
  for each in heard {
    if each.has_bar_before { text.add("|") }
    text.add(each.sign?.symbol else ".")
  }

  text
}

pub fn heard_as(text: Str) -> List<Heard> {
  var heard = List<Heard>(), has_bar_before = false
  for c in text.chars {
    if c != '|' {
      heard.push(Heard { sign: beats.beat_typed_as("{c}")?.sign(), has_bar_before })
    }

    has_bar_before = c == '|'
  }

  heard
}
