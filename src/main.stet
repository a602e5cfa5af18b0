// stress-marks POEM METERS READING...
//
// Reads all the files, and then prints each student's feedback and the class copy, or the scores.
import cli
import io
import printf
import system
import ./answer_key { AnswerKey }
import ./class_copy
import ./feedback
import ./line_range { LineRange }
import ./meters { Meter }
import ./poem { Poem }
import ./ranking
import ./reading { Reading }
import ./scores

const byte_order_mark = "\u{feff}"

type Part = feedback | class | scores
type ReadingFiles = List<cli.File> where it.size > 0

// Attaches students' stress marks to a poem's syllables, finds the closest meter to each reading,
// and shows where the class disagrees.
data Options {
  poem: cli.File,          // the teacher's copy, with hyphens between syllables
  meters: cli.File,        // the meters to try, and their variations
  readings: ReadingFiles,  // one file for each student
  key: cli.File?,          // your own scansion, to judge the readings against
  lines: LineRange?,       // the lines that were set, such as 5-8 or 5
  slip: Size = 2,          // how many columns a mark may miss its syllable by
  only: Part?,             // print just this part
} where only != :scores or key is not none, "--key is needed for --only scores"

Options is cli.Cli {
  poem as "POEM",
  meters as "METERS",
  readings as "READING",
  key as "--key FILE",
  lines as "--lines RANGE",
  slip as "--slip COLUMNS",
  only as "--only"
}

data Lesson { teacher_copy: Poem, meters: List<Meter>, readings: List<Reading>, key: AnswerKey? }

// A mistake in the teacher's files. One in a student's file goes in their feedback instead.
data Mistake { message: Text }

// The command line alone can't show that --lines goes too far.
data PastLastLine { line_count: Int }

// A wildcard can easily name a file again, which would count a student twice or the poem as one.
fn refuse_repeats(files: [cli.File]) {
  var names = Map<(Int, Int), Text>()
  for file in files {
    stat = io.stat(file.path()) else fail io.error(file.path(), :missing)
    if names.get((stat.device, stat.inode)) is some(earlier) {
      fail Mistake { message: "{file.text()}: this file was already given, as {earlier}" }
    }

    names[(stat.device, stat.inode)] = file.text()
  }
}

fn read_poem(file: cli.File, set_lines: LineRange?) -> Poem {
  whole = poem.parse(io.read_text(file.path()))
    else fail Mistake { message: "{file.text()}: there's no verse in it" }
  range = set_lines else return whole
  whole.with_set_lines(range) else fail PastLastLine { line_count: whole.lines.size }
}

fn read_meters(file: cli.File) -> List<Meter> {
  text = io.read_text(file.path())
  found = meters.parse(text) catch e {
    fail Mistake { message: "{file.text()}:{e.row_number}: {e.problem.message}" }
  }

  if found.is_empty() {
    fail Mistake { message: "{file.text()}: there are no meters in it" }
  }

  found
}

fn is_own_output(text: Str) -> Bool {
  first_row = text.trim_prefix(byte_order_mark).cut('\n').0.trim_suffix("\r")
  first_row.starts_with(feedback.heading)
    or first_row.starts_with(class_copy.heading)
    or first_row == scores.header
}

// A wildcard can also pick up an old report, which has students' marks right above the verse.
fn read_marked_verse(file: cli.File) -> Text {
  text = io.read_text(file.path())
  if is_own_output(text) {
    fail Mistake { message: "{file.text()}: it's this command's own output, and not a reading" }
  }

  text
}

fn read_key(file: cli.File, teacher_copy: Poem, slip: Size) -> AnswerKey {
  text = read_marked_verse(file)
  answer_key.parse(text, teacher_copy, slip) catch refusal {
    fail Mistake { message: "{file.text()}: {refusal.describe(teacher_copy)}" }
  }
}

fn read_lesson(options: Options) -> Lesson {
  var files = [options.poem, options.meters] + options.readings
  if options.key is some(file) { files.push(file) }
  refuse_repeats(files)
  teacher_copy = read_poem(options.poem, options.lines)
  supplied = read_meters(options.meters)
  key = options.key.map(file => read_key(file, teacher_copy, options.slip))
  readings =
    options.readings.map(file => reading.parse(read_marked_verse(file), teacher_copy, options.slip))
  Lesson { teacher_copy, meters: supplied, readings, key }
}

// The rows quote students' files, which mustn't be able to control the teacher's terminal.
fn print_section(rows: [Text], is_first: Bool) {
  text = rows.map(row => printf.replace_control_chars(row) + "\n").join("")
  io.write_stdout(if is_first { text } else { "\n{text}" })
}

fn print_scores(lesson: Lesson, options: Options) {
  key = lesson.key else panic("the options don't allow scores without a key")
  var rows: List<Text> = [scores.header]
  for at, student in lesson.readings {
    ranked = ranking.rank(lesson.teacher_copy, student, lesson.meters)
    rows.push(scores.row(options.readings[at].text(), student, ranked, key))
  }

  print_section(rows, is_first: true)
}

fn print_lesson(lesson: Lesson, options: Options) {
  if options.only == :scores {
    print_scores(lesson, options)
    return
  }

  has_feedback = options.only != :class
  if has_feedback {
    for at, student in lesson.readings {
      ranked = ranking.rank(lesson.teacher_copy, student, lesson.meters)
      rows = feedback.write(
        options.readings[at].text(),
        lesson.teacher_copy,
        student,
        ranked,
        lesson.key,
      )
      print_section(rows, is_first: at == 0)
    }
  }

  if options.only != :feedback {
    print_section(
      class_copy.write(lesson.teacher_copy, lesson.readings, lesson.key),
      is_first: not has_feedback,
    )
  }
}

fn report_error(exit_code: u8, message: Str) -> u8 {
  io.report(exit_code, "stress-marks: {system.unquoted_line(message)}")
}

fn main() -> u8 {
  options = cli.read<Options>("stress-marks") catch e { return cli.report(e) }
  lesson = read_lesson(options) catch e {
    return match e {
      Mistake(mistake) => report_error(1, mistake.message)
      PastLastLine(past) =>
        report_error(2, "--lines goes past the poem's last line, {past.line_count}")
      io.Error(failure) => report_error(2, failure.unquoted())
    }
  }

  print_lesson(lesson, options) catch e {
    return if e.reason is :closed { 141 } else { report_error(3, "the output is incomplete: {e}") }
  }

  0
}
