// What the two input files have in common: CSV with a header row, and a plant's name in each row.
import csv
import unicode

pub data Mistake { line: Size, message: Text }

// Calls `handle` with each row's line number and trimmed cells. The header is the first row.
pub fn each_row(text: Str, handle: fn(Size, [Str]) fails Mistake) {
  // Only the header is asked, since the bars in calls such as A|G would pass for separators.
  separator = csv.guess_separator(text.trim_start().cut('\n').0)
  var reader = csv.reader(text, separator), width: Size? = none
  while reader.next() catch e { fail Mistake { line: e.line, message: "{e.kind.message()}" } } {
    line = reader.line
    cells: List<Str> = reader.row.map(cell => unicode.trim(cell))
    if cells.all(cell => cell.is_empty()) { continue }
    if width is some(expected) and cells.size != expected {
      fail Mistake { line, message: "expected {expected} cells, but found {cells.size}" }
    }

    width = cells.size
    handle(line, cells)
  }

  if width is none { fail Mistake { line: 1, message: "expected a header row" } }
}

// Names are printed in the report, so they can't hold anything that would garble it.
pub fn check_name(name: Str, what: Str, line: Size) {
  if name.is_empty() { fail Mistake { line, message: "a {what} has no name" } }
  for char in name.chars {
    if char.is_unsafe_to_print() {
      fail Mistake { line, message: "a {what}'s name has a control character" }
    }
  }
}
