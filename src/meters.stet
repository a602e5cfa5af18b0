// The teacher's meters, and the variations that each allows:
//
//     meter iambic trimeter: x/ | x/ | x/
//       allow reversed first foot: /x at first
//     meter ballad: x/ | x/ | x/ | x/ ; x/ | x/ | x/
import unicode
import ./beats { Beat }

pub type Beats = List<Beat> where it.size > 0

// Feet are numbered from 1.
type Place = anywhere | last | number(Int)

data Variation { name: Text, beats: Beats, places: List<Place> }

// `lines` holds the feet of each kind of line. They take turns through a stanza.
pub type Meter {
  pub readonly name: Text,
  lines: List<List<Beats>>,
  variations: List<Variation> = [],
}

// One way to fill a foot. `variation` is its name, or none for the meter's own foot.
pub data Form { beats: Beats, variation: Text? = none }

pub type Forms = List<Form> where it.size > 0

pub table Problem | message: Str {
  unknown_row     | "expected \"meter NAME: FEET\" or \"allow NAME: BEATS at PLACES\""
  bad_foot        | "a foot needs one or more beats, with / for strong and x for weak"
  bad_place       | "after \"at\", expected first, last, any or the number of one of the meter's feet"
  no_meter_above  | "a variation has to come after its meter"
  repeated_name   | "there's already a meter with this name"
}

pub data Error { row_number: Int, problem: Problem }

fn Place.covers(self, foot: Int, foot_count: Int) -> Bool {
  match self {
    :anywhere => true
    :last => foot == foot_count
    :number(number) => foot == number
  }
}

// The meter's own feet for a line.
pub spec fn Meter.feet_at(self, place_in_stanza: Int) -> [Beats] {
  @lines.get(place_in_stanza.floor_mod(max(@lines.size, 1))) else []
}

// Whether a form is the meter's own foot, or a variation that the teacher declared at that foot.
// Here `foot` counts from 0.
pub spec fn Meter.allows(self, place_in_stanza: Int, foot: Int, form: Form) -> Bool {
  feet = @feet_at(place_in_stanza)
  0 <= foot < feet.size and match form.variation {
    none => form.beats == feet[foot]
    some(name) => any declared in @variations {
      declared.name == name and declared.beats == form.beats and any place in declared.places {
        place is :anywhere
          or place is :last and foot == feet.size - 1
          or place is :number(number) and foot == number - 1
      }
    }
  }
}

// Returns the forms that each foot of a line may take, with the meter's own first.
pub fn Meter.pattern(self, place_in_stanza: Size) -> List<Forms> {
  claim result.size == @feet_at(place_in_stanza).size
  claim every forms in result { forms[0].variation is none }

  // A foot may take every form that the teacher allowed there, and no other.
  claim every foot, forms in result {
    every form in forms { @allows(place_in_stanza, foot, form) }
  }

  claim every foot, forms in result {
    every form: Form {
      if @allows(place_in_stanza, foot, form) { forms.has(form) }
    }
  }

  feet = @lines[place_in_stanza % @lines.size]
  var pattern = List<Forms>()
  for index, foot in feet {
    var forms: Forms = [Form { beats: foot }]
    for variation in @variations {
      if variation.places.any(place => place.covers(index + 1, feet.size)) {
        forms.push(Form { beats: variation.beats, variation: variation.name })
      }
    }

    pattern.push(forms)
  }

  pattern
}

fn parse_beats(text: Str) -> Beats {
  var found = List<Beat>()
  for c in text.chars {
    if not c.is_space() {
      found.push(beats.beat_typed_as("{c}") else fail Problem.bad_foot)
    }
  }

  Beats.of(found) else fail Problem.bad_foot
}

fn parse_place(text: Str, foot_count: Int) -> Place {
  match unicode.trim(text) {
    "any" => :anywhere
    "first" => :number(1)
    "last" => :last
    digits if digits.to_int() is some(number) and 1 <= number <= foot_count => :number(number)
    else => fail Problem.bad_place
  }
}

fn add_row(edit meters: List<Meter>, row: Str) {
  (heading, some(body)) = row.cut(':') else fail Problem.unknown_row
  words = unicode.words(heading)
  if words.size < 2 { fail Problem.unknown_row }
  name = words[1..].join(" ")
  match words[0] {
    "meter" => {
      if meters.any(meter => meter.name == name) { fail Problem.repeated_name }
      lines = body.split(';').map(line => line.split('|').map(parse_beats))
      meters.push(Meter { name, lines })
    }
    "allow" => {
      edit meter = meters.last() else fail Problem.no_meter_above
      (foot, some(listed)) = body.cut_text("at") else fail Problem.unknown_row
      most_feet = meter.lines.map(feet => feet.size).max() else panic("a meter has a line")
      places = listed.split(',').map(place => parse_place(place, most_feet))
      meter.variations.push(Variation { name, beats: parse_beats(foot), places })
    }
    else => fail Problem.unknown_row
  }
}

pub fn parse(text: Str) -> List<Meter> {
  var meters = List<Meter>()
  for index, row in text.lines() {
    content = unicode.trim(row)
    if content.is_empty() or content.starts_with("#") { continue }
    add_row(edit meters, content) catch problem { fail Error { row_number: index + 1, problem } }
  }

  meters
}
