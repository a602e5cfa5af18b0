import ./meters
import ./notation { heard_as }

fn foot_of(heard: [Heard], beats: meters.Beats) -> Foot {
  Foot { heard, form: Form { beats }, gap_at: best_gap(heard, beats).0 }
}

fn against_iamb(text: Str) -> List<Departure> {
  foot_of(heard_as(text), [:weak, :strong]).departures()
}

test "an unmarked syllable agrees with either beat" {
  expect against_iamb(each("x/", "./", "x.", "..")) == []
}

test "each stress that goes against its beat is a departure" {
  expect against_iamb("/x") == [:clash(0, :weak), :clash(1, :strong)]
}

test "extra syllables and missing beats go where they cause the fewest clashes" {
  expect against_iamb("/x/") == [:extra(0)]
  expect against_iamb("xx/") == [:extra(1)]
  expect against_iamb("...") == [:extra(2)]
  expect against_iamb("/") == [:missing(:weak)]
  expect against_iamb("") == [:missing(:weak), :missing(:strong)]
}

test "the departures that are listed are the ones that were counted" (
  heard: List<Heard>,
  beats: meters.Beats,
) {
  expect foot_of(heard, beats).departures().size
    == best_gap(heard, beats).1 + (heard.size - beats.size).abs()
}
