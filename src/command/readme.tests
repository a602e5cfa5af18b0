// Checks each block in README.md that starts with a command after a `$`.
import server/scenarios { CommandResult }
import ../main { Files, run }

const readme: [u8] = embed "../../README.md"
const example = embed "../../example/"

test "README.md shows the example's files and output just as they are" with scenarios {
  files: Files = example.map(((name, bytes)) => (Text("example/{name}"), bytes.utf8_lossy()))
  text = readme.utf8_lossy()
  blocks = text.split_text("```\n").filter_map(block => block.strip_prefix("$ "))
  expect blocks.size > 0
  for block in blocks {
    (command, some(shown)) = block.cut('\n') else panic("a block ends with a newline")
    if command.strip_prefix("cat ") is some(name) {
      expect files.has((name, shown))
    } else {
      expect run(command.trim_prefix("tmp/stress-marks "), files) == CommandResult { stdout: shown }
    }
  }
}
