// All that was read of one plant's sample, and the calls that it comes to.
import ./inheritance { Call, Row }

// A row of a later file. For each marker of the marker file, `columns` has its place in `cells`.
// The row isn't padded, since a few markers may be read again in thousands of samples.
pub data Reading { columns: Frozen<List<Size?>>, cells: Row }

fn Reading.at(self, marker: Size) -> Call {
  if @columns[marker] is some(column) { @cells[column] } else { :missing }
}

fn is_same(one: Call, other: Call) -> Bool {
  (:pair(a, b), :pair(x, y)) = (one, other) else return false
  (a == x and b == y) or (a == y and b == x)
}

fn majority(votes: [Call]) -> Call {
  cast = votes.count(vote => vote is not :missing)
  for candidate in votes {
    if 2 * votes.count(vote => is_same(vote, candidate)) > cast { return candidate }
  }

  :missing
}

pub type Sample { first: Row, further: List<Reading>, pub readonly calls: Row }

pub fn Sample.new(first: Row) -> Sample { Sample { first, further: [], calls: first } }

pub fn Sample.reread(edit self, take reading: Reading) {
  calls = List.filled_by(@first.size, marker => {
    (call, vote) = (@calls[marker], reading.at(marker))
    if vote is :missing or is_same(vote, call) { return call }
    majority([@first[marker]] + @further.map(earlier => earlier.at(marker)) + [vote])
  })

  @calls = Frozen.of(calls)
  @further.push(reading)
}

// The markers that were read, but have no call.
pub fn Sample.disputed(self) -> List<Size> {
  var markers = List<Size>()
  if @further.is_empty() { return markers }
  for marker, call in @calls {
    // A lone reading is a majority, so a dispute always has a further one.
    if call is :missing and @further.any(reading => reading.at(marker) is not :missing) {
      markers.push(marker)
    }
  }

  markers
}
