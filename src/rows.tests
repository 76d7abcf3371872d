// Reads a report or a running estimate.

pub data Row { allocated: Text, apparent: Text, files: Text, state: Text, path: Text }

// A cell may have single spaces in it, but columns have at least two between them.
pub fn rows_of(report: Str) -> List<Row> {
  lines = report.cut_text("\n\n").0.lines()[2..].filter(line => line.contains("  "))
  lines.map(line => {
    cells = line.split_text("  ").map(cell => cell.trim()).filter(cell => not cell.is_empty())
    [allocated, apparent, files, state, path] = cells else panic("a row has five cells")
    Row { allocated, apparent, files, state, path }
  })
}

// Leaves out the allocated space, which depends on the disk.
pub fn brief_rows(report: Str) -> List<Text> {
  rows_of(report).map(row => "{row.apparent} {row.files} {row.state} {row.path}")
}

// Every final report has this.
pub const change_warning = "Each folder is counted as it was when it was read. Anything moved, linked, removed or resized during the run can be missed or counted twice."
