// Counts how a class heard each syllable.
import ./beats { Beat }
import ./reading { Reading }

pub data Tally { strong: Size = 0, weak: Size = 0, unmarked: Size = 0 }

pub fn Tally.is_disputed(self) -> Bool { @strong > 0 and @weak > 0 }

pub spec fn stress_in(student: Reading, line: Int, syllable: Int) -> Beat? {
  student.lines.get(line)?.heard.get(syllable)?.stress()
}

pub fn count(readings: [Reading], line: Size, syllable: Size) -> Tally {
  claim result.strong + result.weak + result.unmarked == readings.size
  claim result.strong == readings.count(each => stress_in(each, line, syllable) == :strong)
  claim result.weak == readings.count(each => stress_in(each, line, syllable) == :weak)

  // No disagreement is hidden, however few are on one side, and none is made up.
  claim result.is_disputed()
    == (readings.any(each => stress_in(each, line, syllable) == :strong)
      and readings.any(each => stress_in(each, line, syllable) == :weak))

  var tally = Tally {}
  for student in readings {
    match student.lines[line].heard[syllable].stress() {
      some(:strong) => tally.strong += 1
      some(:weak) => tally.weak += 1
      none => tally.unmarked += 1
    }
  }

  tally
}
