// A slow, plain count of conflicts, from the text of a nursery's two files. It breeds every call
// that a pedigree could produce, and calls nothing of the program's.

const values: List<Text> = ["0", "1", "2", "X"]

type Call = (Text, Text)

// `pedigrees` has each plant's parents and selfings, and `samples` its cells.
pub data Model { pedigrees: Map<Text, List<Text>>, samples: Map<Text, List<Text>> }

fn by_name(file: Str) -> Map<Text, List<Text>> {
  Map.of(file.lines()[1..], line => {
    cells: List<Text> = line.split(',').map(cell => "{cell}")
    (cells[0], copy cells[1..])
  })
}

pub fn Model.new(pedigree_file: Str, marker_file: Str) -> Model {
  Model { pedigrees: by_name(pedigree_file), samples: by_name(marker_file) }
}

fn call_in(cell: Str) -> Call? {
  (a, b) = cell.cut('/')
  (a, try b)
}

fn offspring(first: [Call], second: [Call]) -> List<Call> {
  from_second = Set.of(second.flat_map(((a, b)) => [a, b]))
  var children = Set<Call>()
  for a in Set.of(first.flat_map(((a, b)) => [a, b])) {
    for b in from_second { children.extend([(a, b), (b, a)]) }
  }

  children.keys()
}

fn Model.could_be(self, name: Str, marker: Size) -> List<Call> {
  anything = values.flat_map(a => values.map(b => (a, b)))
  if name.is_empty() { return anything }
  cells = @samples.get(name) else return @could_be_bred(name, marker)
  if call_in(cells[marker]) is some(call) { [call] } else { anything }
}

fn Model.could_be_bred(self, name: Str, marker: Size) -> List<Call> {
  some([first, second, selfings]) = @pedigrees.get(name) else panic("every plant has a row")
  crossed = if first == second {
    @could_be(first, marker).flat_map(call => offspring([call], [call]))
  } else {
    offspring(@could_be(first, marker), @could_be(second, marker))
  }

  bred = if selfings is "" | "0" {
    crossed
  } else {
    crossed.flat_map(call => offspring([call], [call]))
  }

  Set.of(bred).keys()
}

pub fn Model.conflicts(self) -> Int {
  var total = 0
  for name, cells in @samples {
    for marker, cell in cells {
      if call_in(cell) is some(call) and not @could_be_bred(name, marker).has(call) { total += 1 }
    }
  }

  total
}

pub fn Model.exchanged(self, a: Str, b: Str) -> Model {
  var samples = @samples
  samples[a] = @samples.get(b) else panic("only samples are exchanged")
  samples[b] = @samples.get(a) else panic("only samples are exchanged")
  Model { pedigrees: @pedigrees, samples }
}
