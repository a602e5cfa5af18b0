// A short way to write what was heard in tests, as in "x/|.x", where a dot is an unmarked syllable.
import ./scansion { Heard }

pub fn written(heard: [Heard]) -> Text {
  var text = ""
  for each in heard {
    if each.has_bar_before { text.add("|") }
    text.add(each.stress?.symbol else ".")
  }

  text
}
