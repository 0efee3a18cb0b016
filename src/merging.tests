// A slow, plain merge of the laboratory's files, from their text. It keeps every reading of every
// marker, and calls nothing of the program's.

// The readings that aren't missing, by marker. Each has its two values in order.
type Votes = Map<Text, List<Text>>

pub data Merge {
  markers: List<Text>,
  plants: Map<Text, Votes>,
  verified: Set<Text> = Set(),
  lines: List<Text> = [],
}

fn cells_of(line: Str) -> List<Text> { line.split(',').map(cell => "{cell}") }

fn rows_of(file: Str, markers: [Text]) -> Map<Text, Votes> {
  header = cells_of(file.lines()[0])
  Map.of(file.lines()[1..], line => {
    cells = cells_of(line)
    var votes = Votes()
    for column, cell in cells {
      if markers.has(header[column]) and cell.cut('/') is (a, some(b)) {
        votes[header[column]] = [if a < b { "{a}/{b}" } else { "{b}/{a}" }]
      }
    }

    (cells[0], votes)
  })
}

fn calls_of(votes: Votes) -> Map<Text, Text> {
  var calls = Map<Text, Text>()
  for marker, readings in votes {
    for call in readings {
      if readings.count(each => each == call) > readings.count(each => each != call) {
        calls[marker] = call
      }
    }
  }

  calls
}

fn in_words(names: [Text]) -> Text {
  (front, some(last)) = names.join(",").cut_last(',') else return names[0]
  "{front.replace(",", ", ")} and {last}"
}

fn counted(markers: Int) -> Text {
  if markers == 1 { "1 marker" } else { "{markers} markers" }
}

pub fn Merge.new(marker_file: Str, without: [Text]) -> Merge {
  all = cells_of(marker_file.lines()[0]).filter(name => name != "sample")
  markers = all.filter(name => not without.has(name))
  var merge = Merge { markers, plants: rows_of(marker_file, markers) }
  if not without.is_empty() {
    merge.lines.push("Left out {in_words(all.filter(name => without.has(name)))}.")
  }

  merge
}

fn Merge.add_votes(edit self, name: Str, row: Votes) {
  edit votes = @plants.get(name) else panic("no {name}")
  for marker, readings in row { votes.get_or_insert(marker, []).extend(readings) }
}

pub fn Merge.reread(edit self, file: Str) {
  for name, row in rows_of(file, @markers) { @add_votes(name, row) }
}

// The error rate is 1%, so up to 24 markers have an allowance of 1.
fn Merge.take_sample(edit self, name: Str, row: Votes, min_markers: Int) -> Text {
  earlier = @plants.get(name) else {
    @plants[name] = row
    return "this is its first sample."
  }

  (calls, fresh) = (calls_of(earlier), calls_of(row))
  compared = calls.count((marker, _) => fresh.has(marker))
  agreed = calls.count((marker, call) => fresh.get(marker) == call)
  differs = compared - agreed > 1
  if not differs and agreed >= min_markers {
    @add_votes(name, row)
    @verified.add(name)
    return "a new sample agrees at {counted(agreed)}, and verifies it."
  }

  if not differs and fresh.size <= calls.size {
    return "a new sample can't be compared, and isn't used."
  }

  @plants[name] = row
  @verified.retain(other => other != name)
  if not differs { return "a new sample can't be compared, and replaces it." }
  "a new sample differs at {compared - agreed} of {counted(compared)}, and replaces it."
}

pub fn Merge.resample(edit self, file: Str, min_markers: Int) {
  for name, row in rows_of(file, @markers) {
    outcome = @take_sample(name, row, min_markers)
    @lines.push("{name}: {outcome}")
  }
}

// The marker file that the office would have put together by hand.
pub fn Merge.marker_file(self) -> Text {
  var text = "sample,{@markers.join(",")}\n"
  for name, votes in @plants {
    calls = calls_of(votes)
    text.add("{name},{@markers.map(marker => "{calls.get(marker) else "-"}").join(",")}\n")
  }

  text
}

// The report's section, with the blank line above it.
pub fn Merge.section(self) -> Text {
  var lines = @lines
  for name, votes in @plants {
    disputed = @markers.filter(marker => votes.has(marker) and not calls_of(votes).has(marker))
    if disputed.is_empty() { continue }
    lines.push("{name}: its readings disagree, so it has no call at {in_words(disputed)}.")
  }

  if lines.is_empty() { "" } else { "\nFollow-up\n  {lines.join("\n  ")}\n" }
}
