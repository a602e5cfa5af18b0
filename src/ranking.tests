import ./notation { heard_as }
import ./scansion { Scansion }

const two_meters = """
  meter trochaic: /x | /x | /x
    allow cut short: / at last
  meter iambic: x/ | x/ | x/
    allow headless: / at first
  """

// Returns each meter's name and departures, closest first. Spaces separate the lines.
fn ranked(text: Str) -> Text {
  student = Reading {
    lines: text.words().map(line => Scansion { heard: heard_as(line) }),
    skipped: [],
  }

  candidates = rank(student, meters.parse(two_meters))
  candidates.map(each => "{each.name} {each.score.departures}").join(", ")
}

test "the closest meter is the one with the fewest departures in all the lines" {
  expect ranked("x/x/x/") == "iambic 0, trochaic 1"
  expect ranked("x/x/x/ /x/x/x /x/x/x") == "trochaic 1, iambic 2"
}

test "an unmarked line counts for nothing, whatever its length" {
  expect ranked("x/x/x/ ............") == "iambic 0, trochaic 1"
}

test "bars choose between meters that fit the same stresses" {
  expect ranked("/|x/|x/") == "iambic 0, trochaic 0"
  expect ranked("/x|/x|/") == "trochaic 0, iambic 0"
}

test "a tie keeps the teacher's order" { expect ranked("/x/x/") == "trochaic 0, iambic 0" }
