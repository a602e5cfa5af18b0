// Compares a few syllables with one form of a foot.
import ./beats { Beat }
import ./meters { Form }
import ./scansion { Heard }

// A way in which a reading differs from a meter. Syllables count from the start of their foot.
pub type Departure = clash(syllable: Size, expected: Beat) | extra(syllable: Size) | missing(Beat)

// Syllables and beats are paired off in order. If there are more of one than of the other, those
// that are left over lie together, after the first `gap_at` pairs.
pub data Foot { heard: List<Heard>, form: Form, gap_at: Size }
  where gap_at <= heard.size and gap_at <= form.beats.size

// Whether a syllable's stress goes against the beat that it's paired with. Syllables before the gap
// are paired from the foot's start, and those after it from the foot's end.
spec fn is_clash(heard: [Heard], form: [Beat], gap_at: Int, syllable: Int) -> Bool {
  at = if syllable < gap_at { syllable } else { form.size - (heard.size - syllable) }
  (syllable < gap_at or at >= gap_at)
    and heard.get(syllable)?.stress() is some(stress)
    and form.get(at) is some(beat)
    and stress != beat
}

pub spec fn clash_count(heard: [Heard], form: [Beat], gap_at: Int) -> Int {
  claim result >= 0

  range_list(0, heard.size).count(syllable => is_clash(heard, form, gap_at, syllable))
}

spec fn fewest_clashes_up_to(heard: [Heard], form: [Beat], latest: Int) -> Int {
  claim every gap_at in 0..=latest { result <= clash_count(heard, form, gap_at) }
  claim any gap_at in 0..=max(latest, 0) { result == clash_count(heard, form, gap_at) }

  if latest <= 0 { return clash_count(heard, form, 0) }
  min(clash_count(heard, form, latest), fewest_clashes_up_to(heard, form, latest - 1))
}

pub spec fn fewest_clashes(heard: [Heard], form: [Beat]) -> Int {
  fewest_clashes_up_to(heard, form, min(heard.size, form.size))
}

// Extra syllables, or missing beats.
pub spec fn miscount(heard: [Heard], form: [Beat]) -> Int {
  max(heard.size - form.size, form.size - heard.size)
}

pub spec fn Foot.departure_count(self) -> Int {
  clash_count(@heard, @form.beats, @gap_at) + miscount(@heard, @form.beats)
}

// An unmarked syllable agrees with either beat. This reads the sign itself, since `stress` costs
// more in the fit's innermost loop.
fn clashes(heard: Heard, beat: Beat) -> Bool {
  if beat == :strong { heard.sign is some(:weak) } else { heard.sign is some(:strong) }
}

fn count_clashes(heard: [Heard], form: [Beat], gap_at: Size) -> Size {
  proved require gap_at <= heard.size and gap_at <= form.size
  claim result == clash_count(heard, form, gap_at)

  var count: Size = 0
  for at in 0..gap_at {
    invariant count == range_list(0, at).count(each => is_clash(heard, form, gap_at, each))

    if clashes(heard[at], form[at]) { count += 1 }
  }

  after_gap = gap_at + max(heard.size - form.size, 0)
  for at in after_gap..heard.size {
    invariant count == range_list(0, at).count(each => is_clash(heard, form, gap_at, each))

    if clashes(heard[at], form[at + form.size - heard.size]) { count += 1 }
  }

  count
}

// Returns the latest place for the gap that gives the fewest clashes, and how many it gives.
pub fn best_gap(heard: [Heard], form: [Beat]) -> (Size, Size) {
  claim result.0 <= heard.size and result.0 <= form.size
  claim result.1 == clash_count(heard, form, result.0)
  claim every gap_at in 0..=min(heard.size, form.size) {
    result.1 <= clash_count(heard, form, gap_at)
  }

  pairs = min(heard.size, form.size)
  var best = (pairs, count_clashes(heard, form, pairs))
  if heard.size == form.size { return best }
  for gap_at in reverse 0..pairs {
    if best.1 == 0 { break }
    count = count_clashes(heard, form, gap_at)
    if count < best.1 { best = (gap_at, count) }
  }

  best
}

// Returns the beat that a syllable is paired with, or none for an extra syllable.
pub fn Foot.expected(self, syllable: Size) -> Beat? {
  require syllable < @heard.size

  // The extra syllables are the ones in the gap, and the beats are those that the score counts by.
  claim (result is none) == (@gap_at <= syllable < @gap_at + @heard.size - @form.beats.size)
  claim if @heard[syllable].stress() is some(stress) {
    (result is some(beat) and beat != stress) == is_clash(@heard, @form.beats, @gap_at, syllable)
  }

  if syllable < @gap_at { return @form.beats[syllable] }
  at = syllable + @form.beats.size - @heard.size
  if at < @gap_at { none } else { @form.beats[at] }
}

pub fn Foot.departures(self) -> List<Departure> {
  // A foot passes without remark only if the student really heard its beats, one to a syllable.
  claim result.is_empty()
    == (@heard.size == @form.beats.size
      and every at, each in @heard { each.stress() is none or each.stress() == @form.beats[at] })

  // Every stress that goes against the beat shown for it is reported.
  claim every syllable, each in @heard {
    if each.stress() is some(stress) and @expected(syllable) is some(beat) and stress != beat {
      result.has(:clash(syllable, beat))
    }
  }

  // So is every extra syllable, and nothing is reported twice or made up.
  claim every syllable in 0..@heard.size {
    if @expected(syllable) is none { result.has(:extra(syllable)) }
  }

  claim result.size == @departure_count()

  var found = List<Departure>()
  for syllable, each in @heard {
    invariant found.size
      == range_list(0, syllable).count(at => is_clash(@heard, @form.beats, @gap_at, at))
        + min(max(syllable - @gap_at, 0), max(@heard.size - @form.beats.size, 0))

    match @expected(syllable) {
      some(beat) => if clashes(each, beat) { found.push(:clash(syllable, beat)) }
      none => found.push(:extra(syllable))
    }
  }

  missing = @form.beats[@gap_at..@gap_at + max(@form.beats.size - @heard.size, 0)]
  found + missing.map(beat => Departure.missing(beat))
}
