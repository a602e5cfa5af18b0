// Compares a few syllables with one form of a foot.
import ./beats { Beat }
import ./meters { Form }
import ./scansion { Heard }

// A way in which a reading differs from a meter. Syllables count from the start of their foot.
pub type Departure = clash(syllable: Size, expected: Beat) | extra(syllable: Size) | missing(Beat)

// Syllables and beats are paired off in order. If there are more of one than of the other, those
// that are left over lie together, after the first `gap_at` pairs.
pub data Foot { heard: List<Heard>, form: Form, gap_at: Size }
  where gap_at <= heard.size and gap_at <= form.beats.size

// An unmarked syllable agrees with either beat.
fn clashes(heard: Heard, beat: Beat) -> Bool { heard.stress is some(stress) and stress != beat }

fn count_clashes(heard: [Heard], form: [Beat], gap_at: Size) -> Size {
  var count: Size = 0
  for at in 0..gap_at {
    if clashes(heard[at], form[at]) { count += 1 }
  }

  for from_end in 1..=min(heard.size, form.size) - gap_at {
    if clashes(heard[heard.size - from_end], form[form.size - from_end]) { count += 1 }
  }

  count
}

// Returns the latest place for the gap that gives the fewest clashes, and how many it gives.
pub fn best_gap(heard: [Heard], form: [Beat]) -> (Size, Size) {
  pairs = min(heard.size, form.size)
  var best = (pairs, count_clashes(heard, form, pairs))
  if heard.size == form.size { return best }
  for gap_at in reverse 0..pairs {
    count = count_clashes(heard, form, gap_at)
    if count < best.1 { best = (gap_at, count) }
  }

  best
}

// Returns the beat that a syllable is paired with, or none for an extra syllable.
pub fn Foot.expected(self, syllable: Size) -> Beat? {
  require syllable < @heard.size

  if syllable < @gap_at { return @form.beats[syllable] }
  at = syllable + @form.beats.size - @heard.size
  if at < @gap_at { none } else { @form.beats[at] }
}

pub fn Foot.departures(self) -> List<Departure> {
  // A foot passes without remark only if the student really heard its beats, one to a syllable.
  claim result.is_empty()
    == (@heard.size == @form.beats.size
      and every at, each in @heard { each.stress is none or each.stress == @form.beats[at] })

  // Every stress that goes against the beat shown for it is reported.
  claim every syllable, each in @heard {
    if each.stress is some(stress) and @expected(syllable) is some(beat) and stress != beat {
      result.has(:clash(syllable, beat))
    }
  }

  var found = List<Departure>()
  for syllable, each in @heard {
    invariant found.is_empty() == every at in 0..syllable {
      @expected(at) is some(beat) and not clashes(@heard[at], beat)
    }

    match @expected(syllable) {
      some(beat) => if clashes(each, beat) { found.push(:clash(syllable, beat)) }
      none => found.push(:extra(syllable))
    }
  }

  missing = @form.beats[@gap_at..@gap_at + max(@form.beats.size - @heard.size, 0)]
  prove if @heard.size > @form.beats.size { @expected(@gap_at) is none }
  found + missing.map(beat => Departure.missing(beat))
}
