import ./beats { Beat }
import ./notation { heard_as, written }

const trimeter = """
  meter iambic trimeter: x/ | x/ | x/
    allow reversed: /x at first
    allow feminine: x/x at last
    allow headless: / at first
  """

// Returns the reading with bars where the fit puts them, and the variations that it uses.
fn fitted(text: Str) -> Text {
  feet = fit_line(heard_as(text), meters.parse(trimeter)[0].pattern(0)).feet
  shown = feet.map(each => written(each.heard).replace("|", "") + (each.form.variation else ""))
  shown.join("|")
}

fn score_of(text: Str) -> Score {
  fit_line(heard_as(text), meters.parse(trimeter)[0].pattern(0)).score
}

test "a regular line has no departures" {
  expect fitted("x/x/x/") == "x/|x/|x/"
  expect score_of(each("x/x/x/", "x/|x/|x/", "./././")) == Score {}
}

test "a declared variation isn't a departure" {
  expect fitted("/xx/x/x") == "/xreversed|x/|x/xfeminine"
  expect fitted("/x/x/") == "/headless|x/|x/"
  expect score_of("/xx/x/x") == Score { variations: 2 }
}

test "the same foot anywhere else is" {
  expect fitted("x//xx/") == "x/|/x|x/"
  expect score_of("x//xx/") == Score { departures: 2 }
}

test "one extra syllable doesn't throw out the rest of the line" {
  expect fitted("x/xx/x/") == "x/|xx/|x/"
  expect score_of("x/xx/x/") == Score { departures: 1, miscounts: 1 }
}

test "a short line is missing its last feet" { expect fitted("x/") == "x/||" }

test "bars settle a tie, but never outweigh a stress" {
  expect fitted("x/x|x/|x/") == "x/x|x/|x/"
  expect score_of("x|/x|/x/") == Score { bar_conflicts: 4 }
}

// The model tries every division of the line, every form, and every place for a foot's gap.
fn closest_by_trying(heard: [Heard], pattern: [Forms], starts: List<Int>, so_far: Score) -> Score {
  start = starts[starts.size - 1]
  forms = pattern.first()
    else return Score { ..so_far, bar_conflicts: differing_bars(heard, starts) }
  var scores = List<Score>()
  for end in (if pattern.size == 1 { heard.size } else { start })..=heard.size {
    for form in forms {
      miscounts = (end - start - form.beats.size).abs()
      departures = miscounts + fewest_clashes(heard[start..end], form.beats)
      if form.variation is not none and departures > 0 { continue }
      score = Score {
        departures: so_far.departures + departures,
        miscounts: so_far.miscounts + miscounts,
        variations: so_far.variations + if form.variation is none { 0 } else { 1 },
      }

      scores.push(closest_by_trying(heard, pattern[1..], starts + [end], score))
    }
  }

  scores.min() else panic("there's always a division")
}

fn fewest_clashes(heard: [Heard], form: [Beat]) -> Int {
  pairs = min(heard.size, form.size)
  counts = List.filled_by(pairs + 1, cut => {
    syllables = heard[..cut] + heard.last_items(pairs - cut)
    paired = form[..cut] + form.last_items(pairs - cut)
    List
      .filled_by(
        pairs,
        at => syllables[at].stress() is none or syllables[at].stress() == paired[at],
      )
      .count(agrees => not agrees)
  })

  counts.min() else panic("there's always a place for the gap")
}

fn differing_bars(heard: [Heard], starts: [Int]) -> Int {
  if not heard.any(each => each.has_bar_before) { return 0 }
  var count = 0
  for at in 1..heard.size {
    if heard[at].has_bar_before != starts.has(at) { count += 1 }
  }

  count
}

type ShortLine = List<Heard> where 1 <= it.size <= 8
type ShortFoot = List<Beat> where 1 <= it.size <= 3
type ShortMeter = List<(ShortFoot, ShortFoot?)> where 1 <= it.size <= 4

test "no other fit is closer, and the feet earn the score that's given" (
  line: ShortLine,
  feet: ShortMeter,
) {
  var heard = copy line, pattern = List<Forms>()
  heard[0].has_bar_before = false  // A scansion never has a bar before its first syllable.
  for (own, other) in feet {
    var forms: Forms = [Form { beats: own }]
    if other is some(beats) { forms.push(Form { beats, variation: "other" }) }
    pattern.push(forms)
  }

  fit = fit_line(heard, pattern)
  expect fit.score == closest_by_trying(heard, pattern, [0], Score {})

  expect fit.feet.all(each => each.form.variation is none or each.departures().is_empty())

  starts = List.filled_by(fit.feet.size, at => fit.feet[..at].sum(each => each.heard.size))
  expect fit.score == Score {
    departures: fit.feet.sum(each => each.departures().size),
    bar_conflicts: differing_bars(heard, starts),
    miscounts: fit.feet.sum(each => each.departures().count(found => found is not :clash(_, _))),
    variations: fit.feet.count(each => each.form.variation is not none),
  }
}
