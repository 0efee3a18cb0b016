// Reads the laboratory's files, which have a row for each sample and a column for each marker.
import unicode
import ./inheritance { Allele, Call, Row }
import ./sheet { Mistake }

pub data Results {
  markers: List<Text>,
  samples: List<Text>,
  rows: List<Row>,
  left_out: List<Text> = [],  // The file's other markers, in its order.
}

const usual_missing_codes: List<Text> = ["", "-", ".", "?", "N", "NA", "#N/A"]
const value_separators = ascii_set("/|:")

// Gives each distinct value a number, and remembers what each distinct cell means. One reader
// takes all the files, so that a value has the same number in each.
pub type Reader {
  missing_codes: List<Text>,
  without: Set<Text>,
  alleles: Map<Text, Allele> = Map(),
  cells: Map<Text, Call> = Map(),
}

// `missing_codes` are the laboratory's own ways to write a missing value, beside the usual ones.
// The columns of the markers in `without` aren't read.
pub fn Reader.new(missing_codes: [Text] = [], without: [Text] = []) -> Reader {
  Reader { missing_codes, without: Set.of(without.map(name => "{unicode.trim(name)}")) }
}

fn Reader.is_missing(self, text: Str) -> Bool {
  usual_missing_codes.any(code => text.equals_no_case_ascii(code))
    or @missing_codes.any(code => text == code)
}

fn Reader.allele(edit self, value: Str) -> Allele {
  next = Allele(@alleles.size)
  @alleles.get_or_insert(value, next)
}

// Only a code for a missing value, such as #N/A, may have a separator in it.
fn Reader.is_one_value(self, text: Str) -> Bool {
  text.find_in(value_separators) is none or @is_missing(text)
}

// Splits A/G, 152|156 or AG into its two values.
fn Reader.split(self, cell: Str) -> (Str, Str)? {
  from cell

  for at, byte in cell.bytes {
    if not value_separators.has(byte) { continue }
    (a, b) = (unicode.trim(cell[..at]), unicode.trim(cell[at + 1..]))
    if @is_one_value(a) and @is_one_value(b) { return (a, b) }
  }

  is_two_letters = cell.size == 2 and cell.bytes.all(b => b.is_letter() or b is '-' | '.' | '?')
  if is_two_letters { (cell[..1], cell[1..]) } else { none }
}

fn Reader.parse(edit self, cell: Str) -> Call? {
  if @is_missing(cell) { return Call.missing }
  (a, b) = try @split(cell)
  if @is_missing(a) or @is_missing(b) { return Call.missing }
  Call.pair(@allele(a), @allele(b))
}

fn Reader.call(edit self, cell: Str) -> Call? {
  if @cells.get(cell) is some(known) { return known }
  call = try @parse(cell)
  @cells[cell] = call
  call
}

// The marker file's names, which a later file has to keep to. `samples` is none if it may add some.
data Known { markers: Set<Text>, samples: Set<Text>? }

// The markers that are kept, and where each one's cell is in a row.
data Header { columns: Map<Text, Size> = Map(), left_out: Set<Text> = Set() }

fn Reader.header(self, cells: [Str], line: Size) -> Header {
  if cells.size < 2 or not cells[0].equals_no_case_ascii("sample") {
    fail Mistake { line, message: `expected the column "sample", and then one for each marker` }
  }

  var header = Header {}
  for column in 1..cells.size {
    name = cells[column]
    sheet.check_name(name, "marker", line)
    if header.columns.has(name) {
      fail Mistake { line, message: "the marker {name} has two columns" }
    }

    if @without.has(name) { header.left_out.add(name) } else { header.columns[name] = column }
  }

  header
}

fn Reader.check_left_out(self, header: Header, line: Size) {
  for name in @without {
    if not header.left_out.has(name) {
      fail Mistake { line, message: "there's no marker \"{name}\" to leave out" }
    }
  }

  if header.columns.is_empty() { fail Mistake { line, message: "every marker is left out" } }
}

fn check_known(name: Str, what: Str, known: Set<Text>, line: Size) {
  if not known.has(name) {
    fail Mistake { line, message: "the {what} {name} isn't in the marker file" }
  }
}

fn Reader.row(edit self, header: Header, cells: [Str], line: Size) -> Row {
  var found = List<Call>()
  found.reserve(header.columns.size)
  for marker, column in header.columns {
    cell = cells[column]
    call = @call(cell) else fail Mistake {
      line,
      message: "{marker} should have two values, such as A/G, but has \"{cell}\"",
    }

    found.push(call)
  }

  Frozen.of(found)
}

// `known` is none for the marker file itself.
fn Reader.read_file(edit self, text: Str, known: Known?) -> Results {
  var first_row: Header? = none, samples = Set<Text>(), rows = List<Row>()
  sheet.each_row(text, (line, cells) => {
    header = first_row else {
      found = @header(cells, line)
      if known is some(names) {
        for marker, _ in found.columns { check_known(marker, "marker", names.markers, line) }
      } else {
        @check_left_out(found, line)
      }

      first_row = found
      return
    }

    name = cells[0]
    sheet.check_name(name, "sample", line)
    if known is some(Known { samples: some(names), .. }) {
      check_known(name, "sample", names, line)
    }

    if samples.has(name) {
      fail Mistake { line, message: "the sample {name} has two rows" }
    }

    samples.add(name)
    rows.push(@row(header, cells, line))
  })

  header = first_row else panic("a sheet has a header row")
  Results {
    markers: header.columns.keys(),
    samples: samples.keys(),
    rows,
    left_out: header.left_out.keys(),
  }
}

pub fn Reader.read(edit self, text: Str) -> Results { @read_file(text, none) }

// `given` is the marker file's results, here and below.
pub fn Reader.read_rereads(edit self, text: Str, given: Results) -> Results {
  @read_file(text, Known { markers: Set.of(given.markers), samples: Set.of(given.samples) })
}

pub fn Reader.read_resamples(edit self, text: Str, given: Results) -> Results {
  @read_file(text, Known { markers: Set.of(given.markers), samples: none })
}
