// Checks the header of a CSV file that may only have certain columns.
import csv

// What `trim_cells` takes off a column's name. Trimming more would let in a column that isn't read.
pub const padding = ascii_set(" \t")

// The `file` is what kind it is, such as "a schedule".
pub data UnknownColumn { line: Size, file: LogLine, name: Text }

pub UnknownColumn is Shown {
  fn text(self) -> LogLine { "line {@line}: {@file} can't have a column called {@name}" }
}

// A misspelled column that's optional would pass for a missing one, so only `note` is let in beside
// the `known` ones. The header is read as a plain row, so that an unknown column is named even if
// some name is repeated.
pub fn refuse_unknown(text: Str, file: LogLine, known: [Text]) {
  var header = csv.reader(text, ',')
  if not header.next() { return }

  for cell in header.row {
    name = cell.trim_chars(padding)
    if name != "note" and not known.has(name) {
      fail UnknownColumn { line: header.line, file, name }
    }
  }
}
