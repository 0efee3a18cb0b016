// Reads the laboratory's file, which has a row for each sample and a column for each marker.
import unicode
import ./inheritance { Allele, Call, Row }
import ./sheet { Mistake }

pub data Results { markers: List<Text>, samples: List<Text>, rows: List<Row> }

const usual_missing_codes: List<Text> = ["", "-", ".", "?", "N", "NA", "#N/A"]
const value_separators = ascii_set("/|:")

// Gives each distinct value a number, and remembers what each distinct cell means.
type CallReader {
  missing_codes: [Text],
  alleles: Map<Text, Allele> = Map(),
  cells: Map<Text, Call> = Map(),
}

fn CallReader.is_missing(self, text: Str) -> Bool {
  usual_missing_codes.any(code => text.equals_no_case_ascii(code))
    or @missing_codes.any(code => text == code)
}

fn CallReader.allele(edit self, value: Str) -> Allele {
  next = Allele(@alleles.size)
  @alleles.get_or_insert(value, next)
}

// Only a code for a missing value, such as #N/A, may have a separator in it.
fn CallReader.is_one_value(self, text: Str) -> Bool {
  text.find_in(value_separators) is none or @is_missing(text)
}

// Splits A/G, 152|156 or AG into its two values.
fn CallReader.split(self, cell: Str) -> (Str, Str)? {
  from cell

  for at, byte in cell.bytes {
    if not value_separators.has(byte) { continue }
    (a, b) = (unicode.trim(cell[..at]), unicode.trim(cell[at + 1..]))
    if @is_one_value(a) and @is_one_value(b) { return (a, b) }
  }

  is_two_letters = cell.size == 2 and cell.bytes.all(b => b.is_letter() or b is '-' | '.' | '?')
  if is_two_letters { (cell[..1], cell[1..]) } else { none }
}

fn CallReader.parse(edit self, cell: Str) -> Call? {
  if @is_missing(cell) { return Call.missing }
  (a, b) = try @split(cell)
  if @is_missing(a) or @is_missing(b) { return Call.missing }
  Call.pair(@allele(a), @allele(b))
}

fn CallReader.read(edit self, cell: Str) -> Call? {
  if @cells.get(cell) is some(known) { return known }
  call = try @parse(cell)
  @cells[cell] = call
  call
}

fn read_header(cells: [Str], line: Size) -> List<Text> {
  if cells.size < 2 or not cells[0].equals_no_case_ascii("sample") {
    fail Mistake { line, message: `expected the column "sample", and then one for each marker` }
  }

  var markers = Set<Text>()
  for name in cells[1..] {
    sheet.check_name(name, "marker", line)
    if markers.has(name) {
      fail Mistake { line, message: "the marker {name} has two columns" }
    }

    markers.add(name)
  }

  markers.keys()
}

// `missing_codes` are the laboratory's own ways to write a missing value, beside the usual ones.
pub fn read(text: Str, missing_codes: [Text] = []) -> Results {
  var markers = List<Text>(), samples = Set<Text>(), rows = List<Row>()
  var calls = CallReader { missing_codes }
  sheet.each_row(text, (line, cells) => {
    if markers.is_empty() {
      markers = read_header(cells, line)
      return
    }

    name = cells[0]
    sheet.check_name(name, "sample", line)
    if samples.has(name) {
      fail Mistake { line, message: "the sample {name} has two rows" }
    }

    samples.add(name)

    var found = List<Call>()
    found.reserve(markers.size)
    for marker, cell in cells[1..] {
      call = calls.read(cell) else fail Mistake {
        line,
        message: "{markers[marker]} should have two values, such as A/G, but has \"{cell}\"",
      }

      found.push(call)
    }

    rows.push(Frozen.of(found))
  })

  Results { markers, samples: samples.keys(), rows }
}
