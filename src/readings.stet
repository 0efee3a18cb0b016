// All that was read of one plant's sample, and the calls that it comes to.
import ./evidence { Standard, Tally }
import ./inheritance { Call, Row }

// A row of a later file. For each marker of the marker file, `columns` has its place in `cells`.
// The row isn't padded, since a few markers may be read again in thousands of samples.
pub data Reading { columns: Frozen<List<Size?>>, cells: Row }

fn Reading.at(self, marker: Size) -> Call {
  if @columns[marker] is some(column) { @cells[column] } else { :missing }
}

pub fn Reading.row(self) -> Row {
  Frozen.of(List.filled_by(@columns.size, marker => @at(marker)))
}

fn is_same(one: Call, other: Call) -> Bool {
  (:pair(a, b), :pair(x, y)) = (one, other) else return false
  (a == x and b == y) or (a == y and b == x)
}

fn call_count(calls: [Call]) -> Size { calls.count(call => call is not :missing) }

fn compare(calls: [Call], fresh: [Call]) -> Tally {
  var tally = Tally {}
  for marker, call in calls {
    if call is :missing or fresh[marker] is :missing { continue }
    if is_same(call, fresh[marker]) { tally.agreed += 1 } else { tally.conflicts += 1 }
  }

  tally
}

fn majority(votes: [Call]) -> Call {
  cast = call_count(votes)
  for candidate in votes {
    if 2 * votes.count(vote => is_same(vote, candidate)) > cast { return candidate }
  }

  :missing
}

pub type Sample {
  first: Row,
  further: List<Reading>,
  pub readonly calls: Row,
  pub readonly is_verified: Bool,
}

pub fn Sample.new(first: Row) -> Sample {
  Sample { first, further: [], calls: first, is_verified: false }
}

pub fn Sample.reread(edit self, take reading: Reading) {
  calls = List.filled_by(@first.size, marker => {
    (call, vote) = (@calls[marker], reading.at(marker))
    if vote is :missing or is_same(vote, call) { return call }
    majority([@first[marker]] + @further.map(earlier => earlier.at(marker)) + [vote])
  })

  @calls = Frozen.of(calls)
  @further.push(reading)
}

// What became of a sample that was taken afresh. The last two couldn't be compared with the old
// one.
pub type Outcome =
  | first_sample
  | verifies(agreed: Size)
  | differs(differing: Size, compared: Size)
  | has_more_calls
  | unused

pub fn Sample.resample(edit self, take reading: Reading, standard: Standard) -> Outcome {
  fresh = reading.row()
  tally = compare(@calls, fresh)
  if standard.rejects(tally) {
    self = Sample(fresh)
    :differs(tally.conflicts, tally.read())
  } else if standard.accepts(tally) {
    @reread(reading)
    @is_verified = true
    :verifies(tally.agreed)
  } else if call_count(fresh) > call_count(@calls) {
    self = Sample(fresh)
    :has_more_calls
  } else {
    :unused
  }
}

// The markers that were read, but have no call.
pub fn Sample.disputed(self) -> List<Size> {
  var markers = List<Size>()
  if @further.is_empty() { return markers }
  for marker, call in @calls {
    // A lone reading is a majority, so a dispute always has a further one.
    if call is :missing and @further.any(reading => reading.at(marker) is not :missing) {
      markers.push(marker)
    }
  }

  markers
}
