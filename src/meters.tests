// Writes each foot's forms with commas between them.
fn shown(pattern: [Forms]) -> Text {
  feet = pattern.map(forms => forms.map(form => form.beats.map(beat => beat.symbol).join("")))
  feet.map(forms => forms.join(",")).join(" | ")
}

test "a variation is only allowed in its own meter, at its own places" {
  meters = parse("""
    # For the spring term
    meter iambic  tetrameter: x/ | x / | u' | x/
      allow reversed foot: /x at first, 3
      allow feminine ending: x/x at last
      allow spondee: // at any

    meter dactylic dimeter: /xx|/xx
    """)

  expect meters.map(meter => meter.name) == ["iambic tetrameter", "dactylic dimeter"]
  expect shown(meters[0].pattern(0)) == "x/,/x,// | x/,// | x/,/x,// | x/,x/x,//"
  expect meters[0].pattern(0)[0].map(form => form.variation else "")
    == ["", "reversed foot", "spondee"]
  expect shown(meters[1].pattern(0)) == "/xx | /xx"
}

test "a meter's lines take turns, and each has its own last foot" {
  ballad = parse("meter ballad: x/|x/|x/ ; x/|x/\nallow a: x/x at last\nallow b: // at 3")[0]
  expect shown(ballad.pattern(each(0, 2))) == "x/ | x/ | x/,x/x,//"
  expect shown(ballad.pattern(each(1, 3))) == "x/ | x/,x/x"
}

fn problem_in(row: Str) -> Problem? {
  _ = parse("meter a: x/ | x/\n{row}") catch e { return e.problem }
  none
}

test "a mistake is refused with its row" {
  expect parse("\nallow b: /x at 1") fails Error { row_number: 2, problem: :no_meter_above }
  expect problem_in("meter a: /x") == :repeated_name
  expect problem_in(each("iambic: x/", "meter: x/", "meter b", "metre b: x/", "allow b: /x"))
    == :unknown_row
  expect problem_in(
    each("meter b:", "meter b: x/;", "meter b: x/ |", "meter b: x-", "allow b: at 1")
  ) == :bad_foot
  expect problem_in("allow b: /x at {each("", "0", "3", "end", "1,", "1 2")}") == :bad_place
}
