import ./fixtures { poem_of }
import ./notation { heard_as }
import ./scansion { Scansion }

const two_meters = """
  meter trochaic: /x | /x | /x
    allow cut short: / at last
  meter iambic: x/ | x/ | x/
    allow headless: / at first
  """

// Returns each meter's name and departures, closest first. Spaces separate the lines.
fn ranked(text: Str, meter_file: Str = two_meters) -> Text {
  student = Reading {
    lines: text.words().map(line => Scansion { heard: heard_as(line) }),
    skipped: [],
  }

  divided = student.lines.map(line => "la ".repeat(line.heard.size)).join("\n")
  teacher_copy = poem_of(divided)
  candidates = rank(teacher_copy, student, meters.parse(meter_file))
  candidates.map(each => "{each.name} {each.score.departures}").join(", ")
}

test "the closest meter is the one with the fewest departures in all the lines" {
  expect ranked("x/x/x/") == "iambic 0, trochaic 1"
  expect ranked("x/x/x/ /x/x/x /x/x/x") == "trochaic 1, iambic 2"
}

test "an unmarked line counts for nothing, whatever its length" {
  expect ranked("x/x/x/ ............") == "iambic 0, trochaic 1"
}

test "bars choose between meters that fit the same stresses" {
  expect ranked("/|x/|x/") == "iambic 0, trochaic 0"
  expect ranked("/x|/x|/") == "trochaic 0, iambic 0"
}

test "a line is fitted by its place in the stanza, even after an unmarked one" {
  meter_file = "meter even: x/|x/\nmeter ballad: x/|x/ ; x/"
  expect ranked(".... x/ x/x/ x/", meter_file) == "ballad 0, even 4"
}

test "a tie keeps the teacher's order" { expect ranked("/x/x/") == "trochaic 0, iambic 0" }
