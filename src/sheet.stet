// What the two input files have in common: CSV with a header row, and a plant's name in each row.
import csv
import unicode

pub data Mistake { line: Size, message: Text }

const separators = ascii_set(",;\t|")

// The first column's name is a plain word, so the separator is the one that ends it. Any that come
// later may be part of a marker's name, or of a call such as A|G.
fn separator_of(text: Str) -> csv.Separator {
  header = text.trim_prefix("\u{feff}").trim_start()
  at = header.find_in(separators) else return ','
  csv.Separator(header[at])
}

// Calls `handle` with each row's line number and trimmed cells. The header is the first row.
pub fn each_row(text: Str, handle: fn(Size, [Str]) fails Mistake) {
  var reader = csv.reader(text, separator_of(text)), width: Size? = none
  while reader.next() catch e { fail Mistake { line: e.line, message: "{e.kind.message()}" } } {
    line = reader.line
    cells: List<Str> = reader.row.map(cell => unicode.trim(cell))
    if cells.all(cell => cell.is_empty()) { continue }
    if width is some(expected) and cells.size != expected {
      fail Mistake { line, message: "expected {expected} cells, but found {cells.size}" }
    }

    width = cells.size
    handle(line, cells)
  }

  if width is none { fail Mistake { line: 1, message: "expected a header row" } }
}

// Names are printed in the report, so they can't hold anything that would garble it.
pub fn check_name(name: Str, what: Str, line: Size) {
  if name.is_empty() { fail Mistake { line, message: "a {what} has no name" } }
  for char in name.chars {
    if char.is_unsafe_to_print() {
      fail Mistake { line, message: "a {what}'s name has a control character" }
    }
  }
}
