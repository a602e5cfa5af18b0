// Lines up labeled rows that have a cell for each syllable.
import unicode

pub data Cell { text: Text, has_bar_before: Bool = false }
pub data Row { label: Text = "", cells: List<Cell> }

pub fn format(rows: [Row]) -> List<Text> {
  require rows.size > 0 and rows.all(row => row.cells.size == rows[0].cells.size)

  var lines: List<Text> = List.filled(rows.size, " ")
  add_column(edit lines, rows.map(row => row.label + " "))
  for at in 0..rows[0].cells.size {
    bars = rows.map(row => if row.cells[at].has_bar_before { Text("|") } else { "" })
    if bars.has("|") { add_column(edit lines, bars) }
    add_column(edit lines, rows.map(row => row.cells[at].text))
  }

  lines.map(line => Text(line.trim_end()))
}

fn add_column(edit lines: [Text], texts: [Text]) {
  width = texts.map(text => unicode.display_width(text)).max() else panic("a grid has rows")
  for at, text in texts { lines[at].add(" {unicode.pad_end(text, width)}") }
}

test "columns line up, and a bar has a column to itself" {
  marks = Row {
    label: "you",
    cells: [Cell { text: "x" }, Cell { text: "/", has_bar_before: true }],
  }

  verse = Row { cells: [Cell { text: "詩é" }, Cell { text: "day" }] }
  expect format([marks, verse]) == ["  you  x   | /", "       詩é   day"]
}
