// Writes each foot's forms with commas between them.
fn shown(pattern: [Forms]) -> Text {
  feet = pattern.map(forms => forms.map(form => form.beats.map(beat => beat.symbol).join("")))
  feet.map(forms => forms.join(",")).join(" | ")
}

test "a variation is only allowed in its own meter, at its own places" {
  meters = parse("""
    # For the spring term
    meter iambic  tetrameter: x/ | x / | u' | x/
      allow reversed foot: /x at first, 3
      allow feminine ending: x/x at last
      allow spondee: // at any

    meter dactylic dimeter: /xx|/xx
    """)

  expect meters.map(meter => meter.name) == ["iambic tetrameter", "dactylic dimeter"]
  expect shown(meters[0].pattern(0)) == "x/,/x,// | x/,// | x/,/x,// | x/,x/x,//"
  expect meters[0].pattern(0)[0].map(form => form.variation else "")
    == ["", "reversed foot", "spondee"]
  expect shown(meters[1].pattern(0)) == "/xx | /xx"
}

test "a meter's lines take turns, and each has its own last foot" {
  ballad = parse("meter ballad: x/|x/|x/ ; x/|x/\nallow a: x/x at last\nallow b: // at 3")[0]
  expect shown(ballad.pattern(each(0, 2))) == "x/ | x/ | x/,x/x,//"
  expect shown(ballad.pattern(each(1, 3))) == "x/ | x/,x/x"
}

table Where | word: Str {
  first     | "first"
  second    | "2"
  third     | "3"
  final     | "last"
  all_feet  | "any"
}

type ShortFoot = List<Beat> where 1 <= it.size <= 3
type Feet = List<ShortFoot> where 1 <= it.size <= 4
type Wheres = List<Where> where 1 <= it.size <= 3

// A meter as a teacher has it in mind. Its first line has enough feet for any of the places.
data Draft {
  first_line: [ShortFoot; 3],
  other_lines: List<Feet>,
  allowed: List<(ShortFoot, Wheres)>,
} where other_lines.size <= 2 and allowed.size <= 3

type Drafts = List<Draft> where it.size <= 3

fn typed(foot: [Beat]) -> Text { foot.map(beat => beat.symbol).join("") }

fn Draft.lines(self) -> List<List<ShortFoot>> {
  [@first_line.map(foot => foot)] + @other_lines.map(feet => feet.map(foot => foot))
}

test "what a file declares is allowed at just those feet of just that meter" (drafts: Drafts) {
  var text = ""
  for number, draft in drafts {
    lines = draft.lines().map(feet => feet.map(foot => typed(foot)).join(" | "))
    text.add("meter m{number}: {lines.join(" ; ")}\n")
    for index, (foot, wheres) in draft.allowed {
      text.add("allow v{index}: {typed(foot)} at {wheres.map(each => each.word).join(", ")}\n")
    }
  }

  meters = parse(text)
  expect meters.map(meter => meter.name) == List.filled_by(drafts.size, number => "m{number}")
  for number, draft in drafts {
    for place_in_stanza, feet in draft.lines() + draft.lines() {
      pattern = meters[number].pattern(place_in_stanza)
      expect pattern.size == feet.size
      for at, own in feet {
        var names: List<Str> = ["any", if at == 0 { "first" } else { ["2", "3", "4"][at - 1] }]
        if at == feet.size - 1 { names.push("last") }
        var expected: List<Form> = [Form { beats: own }]
        for index, (foot, wheres) in draft.allowed {
          if wheres.any(each => names.has(each.word)) {
            expected.push(Form { beats: foot, variation: "v{index}" })
          }
        }

        expect pattern[at] == expected
      }
    }
  }
}

fn problem_in(row: Str) -> Problem? {
  _ = parse("meter a: x/ | x/\n{row}") catch e { return e.problem }
  none
}

test "a mistake is refused with its row" {
  expect parse("\nallow b: /x at 1") fails Error { row_number: 2, problem: :no_meter_above }
  expect problem_in("meter a: /x") == :repeated_name
  expect problem_in(each("iambic: x/", "meter: x/", "meter b", "metre b: x/", "allow b: /x"))
    == :unknown_row
  expect problem_in(
    each("meter b:", "meter b: x/;", "meter b: x/ |", "meter b: x-", "allow b: at 1")
  ) == :bad_foot
  expect problem_in("allow b: /x at {each("", "0", "3", "end", "1,", "1 2")}") == :bad_place
}
