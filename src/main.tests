// These tests run the real main on a simulated machine, as do those in command/, which are
// by subject.
import tasks
import server/scenarios { CommandResult, run_command, start_command }
import ./command/samples { ann, ben, iambic, sonnet }

// Each is a name and its text.
pub type Files = List<(Text, Text)>

// Runs a scene on a machine that has just these files.
pub fn with_files(files: Files, scene: fn()) {
  scenarios.run(
    main,
    autostart: false,
    files: files.map(((name, text)) => (name[..], text.bytes)),
    scene,
  )
}

pub fn run(arguments: Str, files: Files) -> CommandResult {
  var result = CommandResult {}
  with_files(files, () => { result = run_command(arguments) })
  result
}

pub fn refusal(exit_code: u8, message: Str) -> CommandResult {
  CommandResult { exit_code, stderr: "stress-marks: {message}\n" }
}

pub fn scored(rows: [Str]) -> CommandResult {
  CommandResult { stdout: "{scores.header}\n{rows.join("\n")}\n" }
}

const feedback_text = """
  == Feedback on ann ==
  Closest meter: iambic (0 departures)

  Line 1
    you    x     / | x    /
           Shall I   com- pare
    meter  x     / | x    /

  == Feedback on ben ==
  Closest meter: iambic (0 departures, 1 allowed variation)

  Line 1
    you    /     x   x    /
           Shall I   com- pare
    meter  /     x | x    /
    - Foot 1 is an allowed variation: reversed first foot.
    - The weak mark in column 8 was moved to "I" (syllable 2).

  """

const class_text = """
  == Class copy of 2 readings ==
  2 disputed syllables, most disputed first:
    Line 1, "Shall" (syllable 1): 1 strong, 1 weak
    Line 1, "I" (syllable 2): 1 strong, 1 weak

  Line 1
    class     ?       ?   x    /
              [Shall] [I] com- pare
    strong    1       1   0    2
    weak      1       1   2    0
    unmarked  0       0   0    0

  """

test "it prints the feedback, the class copy or both" with scenarios {
  files: Files = [("poem", sonnet), ("meters", iambic), ("ann", ann), ("ben", ben)]
  expect run("poem meters ann ben", files)
    == CommandResult { stdout: "{feedback_text}\n{class_text}" }
  expect run("poem meters ann ben --only feedback", files)
    == CommandResult { stdout: feedback_text }
  expect run("poem meters ann ben --only class", files) == CommandResult { stdout: class_text }
}

test "--slip sets how far a mark may move" with scenarios {
  files: Files = [("poem", sonnet), ("meters", iambic), ("ben", ben)]
  expect run("poem meters ben --slip 0", files).stdout.contains("column 8 wasn't counted")
  expect run("poem meters ben --slip {Int.max_value() >> 7}", files).exit_code == 0
  expect run("poem meters ben --slip -1", files).exit_code == 2
}

test "a student may have a heading like the command's, or quote one further down" with scenarios {
  heading = each(
    "== Feedback welcome ==",
    "Class copy of Cy",
    "Cy\n== Feedback on cy ==",
    "reading,matched",
    "{scores.header},notes",
    "Cy\n{scores.header}",
  )
  files: Files = [("poem", sonnet), ("meters", iambic), ("ben", ben), ("cy", "{heading}\n{ann}")]
  expect run("poem meters cy ben --only class", files) == CommandResult { stdout: class_text }
}

test "a student's file can't control the terminal" with scenarios {
  files: Files = [("poem", sonnet), ("meters", iambic), ("cy", "x /\n\u{1b}[2Jhello")]
  expect run("poem meters cy", files).stdout.contains("\"\u{fffd}[2Jhello\" isn't a line")
}

test "a reader that goes away ends the tool with 141" with scenarios {
  with_files([("poem", sonnet), ("meters", iambic), ("ann", ann)], () => {
    process = start_command("poem meters ann")
    process.close_output()
    expect process.wait_for_exit(1m) == 141
  })
}

// Puts some text into one of the three files.
test "damaged input doesn't crash or hang the program" (position: u16, damage: Text) {
  var texts: List<Text> = [sonnet, iambic, ann]
  edit damaged = texts[each(0..3)]
  damaged.insert(Int(position) % damaged.size, damage)
  _ = tasks.isolated(limits: tasks.Limits { cpu: :total(10s), memory: 1 << 28 }, () => {
    teacher_copy = poem.parse(texts[0]) else return 0
    supplied = meters.parse(texts[1]) catch _ { return 0 }
    if supplied.is_empty() { return 0 }
    student = reading.parse(texts[2], teacher_copy, 2)
    rows =
      feedback.write("ann", teacher_copy, student, ranking.rank(teacher_copy, student, supplied))
    rows.size + class_copy.write(teacher_copy, [student]).size
  })
}
