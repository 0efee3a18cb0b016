// All that was read of one plant's sample, and the calls that it comes to.
import ./evidence { Tally }
import ./inheritance { Call, Row, agree }
import ./standards { Standard }

// A row of a later file. For each marker of the marker file, `columns` has its place in `cells`.
// The row isn't padded, since a few markers may be read again in thousands of samples.
pub data Reading { columns: Frozen<List<Size?>>, cells: Row }

fn Reading.at(self, marker: Size) -> Call {
  claim result == @cell_for(marker)

  if @columns[marker] is some(column) { @cells[column] } else { :missing }
}

pub fn Reading.row(self) -> Row {
  claim result.size == @columns.size
  claim every marker in 0..result.size { result[marker] == @cell_for(marker) }

  Frozen.of(List.filled_by(@columns.size, marker => @at(marker)))
}

fn call_count(calls: [Call]) -> Size { calls.count(call => call is not :missing) }

fn compare(calls: [Call], fresh: [Call]) -> Tally {
  claim result.agreed == agreement_count(calls, fresh, calls.size)
  claim result.conflicts == difference_count(calls, fresh, calls.size) and result.silent == 0

  var tally = Tally {}
  for marker, call in calls {
    if call is :missing or fresh[marker] is :missing { continue }
    if call.is_same_as(fresh[marker]) { tally.agreed += 1 } else { tally.conflicts += 1 }
  }

  tally
}

fn majority(votes: [Call]) -> Call {
  claim is_elected(result, votes)

  cast = call_count(votes)
  for candidate in votes {
    if 2 * votes.count(vote => vote.is_same_as(candidate)) > cast { return candidate }
  }

  :missing
}

pub type Sample {
  first: Row,
  further: List<Reading>,
  pub readonly calls: Row,
  pub readonly is_verified: Bool,
}
  claim @calls.size == @first.size
  claim every marker in 0..@calls.size {
    is_elected(@calls[marker], votes_at(@first, @further, marker))
  }

pub fn Sample.new(first: Row) -> Sample {
  Sample { first, further: [], calls: first, is_verified: false }
}

pub fn Sample.reread(edit self, take reading: Reading) {
  claim @first == old @first and @further == old @further + [old reading]
  claim @is_verified == old @is_verified

  // A missing reading neither makes a call nor spoils one.
  claim every marker in 0..@calls.size {
    if (old reading).cell_for(marker) is :missing { @calls[marker] == (old @calls)[marker] }
  }

  calls = List.filled_by(@first.size, marker => {
    (call, vote) = (@calls[marker], reading.at(marker))
    if vote is :missing or vote.is_same_as(call) { return call }
    majority([@first[marker]] + @further.map(earlier => earlier.at(marker)) + [vote])
  })

  @calls = Frozen.of(calls)
  @further.push(reading)
}

// What became of a sample that was taken afresh. The last two couldn't be compared with the old
// one.
pub type Resampling =
  | first_sample
  | verifies(agreed: Size)
  | differs(differing: Size, compared: Size)
  | has_more_calls
  | unused

pub fn Sample.resample(edit self, take reading: Reading, standard: Standard) -> Resampling {
  spec before = old self
  spec taken = old reading
  spec cells = taken.spread()
  spec agreed = agreement_count(before.calls, cells, before.calls.size)
  spec differing = difference_count(before.calls, cells, before.calls.size)
  spec is_other = standard.is_too_many(differing, agreed + differing)
  spec is_unclear = not is_other and agreed < standard.min_markers
  spec is_fuller = read_count(cells) > read_count(before.calls)
  claim match result {
    :first_sample => false
    :differs(shown, compared) => is_other and shown == differing and compared == agreed + differing
    :verifies(shown) => not is_other and shown == agreed and agreed >= standard.min_markers
    :has_more_calls => is_unclear and is_fuller
    :unused => is_unclear and not is_fuller
  }

  // Only a sample that verifies the old one is mixed with it.
  claim match result {
    :verifies(_) => @is_verified and @first == before.first and @further == before.further + [taken]
    :unused => self == before
    else => not @is_verified and @further.is_empty() and @first[..] == cells and @calls == @first
  }

  fresh = reading.row()
  tally = compare(@calls, fresh)
  if standard.rejects(tally) {
    self = Sample(fresh)
    :differs(tally.conflicts, tally.read())
  } else if standard.accepts(tally) {
    @reread(reading)
    @is_verified = true
    :verifies(tally.agreed)
  } else if call_count(fresh) > call_count(@calls) {
    self = Sample(fresh)
    :has_more_calls
  } else {
    :unused
  }
}

// The markers that were read, but have no call.
pub fn Sample.disputed(self) -> List<Size> {
  var markers = List<Size>()
  if @further.is_empty() { return markers }
  for marker, call in @calls {
    // A lone reading is a majority, so a dispute always has a further one.
    if call is :missing and @further.any(reading => reading.at(marker) is not :missing) {
      markers.push(marker)
    }
  }

  markers
}

// ## What the claims mean

spec fn Reading.cell_for(self, marker: Int) -> Call {
  column = (@columns.get(marker) else none) else return :missing
  @cells.get(column) else :missing
}

spec fn Reading.spread(self) -> [Call] {
  range_list(0, @columns.size).map(marker => @cell_for(marker))
}

spec fn differ(one: Call, other: Call) -> Bool {
  one is not :missing and other is not :missing and not agree(one, other)
}

spec fn call_in(calls: [Call], marker: Int) -> Call { calls.get(marker) else :missing }

spec fn agreement_count(calls: [Call], fresh: [Call], count: Int) -> Int {
  range_list(0, count).count(marker => agree(call_in(calls, marker), call_in(fresh, marker)))
}

spec fn difference_count(calls: [Call], fresh: [Call], count: Int) -> Int {
  range_list(0, count).count(marker => differ(call_in(calls, marker), call_in(fresh, marker)))
}

spec fn read_count(calls: [Call]) -> Int { calls.count(call => call is not :missing) }

spec fn votes_at(first: [Call], further: [Reading], marker: Int) -> [Call] {
  [call_in(first, marker)] + further.map(reading => reading.cell_for(marker))
}

spec fn has_majority(call: Call, votes: [Call]) -> Bool {
  2 * votes.count(vote => agree(vote, call)) > read_count(votes)
}

// Whether the call has a majority, or is missing since none has.
spec fn is_elected(call: Call, votes: [Call]) -> Bool {
  if call is :missing {
    every vote in votes { not has_majority(vote, votes) }
  } else {
    has_majority(call, votes)
  }
}

spec fn is_same_or_reversed(one: Call, other: Call) -> Bool { one == other or agree(one, other) }

// The order of the readings' values changes neither whether there's a call nor which values it has.
pub proof fn order_of_values_is_ignored(votes: [Call], reordered: [Call], one: Call, other: Call) {
  require votes.size == reordered.size
  require every i in 0..votes.size { is_same_or_reversed(votes[i], reordered[i]) }
  require is_elected(one, votes), is_elected(other, reordered)

  claim is_same_or_reversed(one, other)

  prove read_count(votes) == read_count(reordered)
  prove every call: Call {
    votes.count(vote => agree(vote, call)) == reordered.count(vote => agree(vote, call))
  }

  prove agree(one, other)
    or votes.count(vote => agree(vote, one)) + votes.count(vote => agree(vote, other))
      <= read_count(votes)
}
