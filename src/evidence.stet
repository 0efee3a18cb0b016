// Adds up a cross's comparisons over all the markers.
import ./inheritance { Against, Comparison, Cross, Outcome, Plant, Row }

pub data Tally { agreed: Size = 0, conflicts: Size = 0, silent: Size = 0 }

fn Tally.add(edit self, outcome: Outcome) {
  match outcome {
    :agrees => @agreed += 1
    :conflicts => @conflicts += 1
    :silent => @silent += 1
    :unread => {}
  }
}

pub fn Tally.read(self) -> Size { @agreed + @conflicts + @silent }

// The three comparisons are tallied apart, so that markers that were read in only one parent
// neither confirm a cross nor dilute its conflicts.
pub data Evidence {
  first: Tally = Tally {},
  second: Tally = Tally {},
  both: Tally = Tally {},
  conflicts: Size = 0,  // The markers at which any of the three conflicts.
}

pub fn Evidence.add(edit self, comparison: Comparison) {
  claim every rows: [Row], cross: Cross, marker: Size {
    if (old self).counts(rows, cross, marker) and comparison.is_at(rows, cross, marker) {
      @counts(rows, cross, marker + 1)
    }
  }

  @first.add(comparison.first)
  @second.add(comparison.second)
  @both.add(comparison.both)
  if comparison.has_conflict() { @conflicts += 1 }
}

pub fn Evidence.most_read(self) -> Size { max(@first.read(), @second.read()) }

pub fn gather(rows: [Row], cross: Cross) -> Evidence {
  claim result.is_for(rows, cross)
  claim result.leaves_out_missing(rows, cross, rows[cross.child].size)
  claim result.both.agreed
    == range_list(0, rows[cross.child].size).count(marker => is_agreement(rows, cross, marker))

  var evidence = Evidence {}
  for marker in 0..rows[cross.child].size {
    // The proof takes a long search without these.
    invariant evidence.leaves_out_missing(rows, cross, marker)
    invariant evidence.counts(rows, cross, marker)

    evidence.add(inheritance.compare(rows, cross, marker))
  }

  evidence
}

// ## What the claims mean

pub spec fn conflict_count(rows: [Row], cross: Cross) -> Int {
  if cross.child >= rows.size { return 0 }
  range_list(0, rows[cross.child].size)
    .count(marker => inheritance.is_conflict(rows, cross, marker))
}

pub spec fn Tally.size(self) -> Int { @agreed + @conflicts + @silent }

pub spec fn is_all_read(
  rows: [Row],
  child: Plant,
  one: [Plant],
  other: [Plant],
  marker: Int,
) -> Bool {
  inheritance.call_at(rows, child, marker) is not :missing
    and inheritance.is_read(rows, one, marker)
    and inheritance.is_read(rows, other, marker)
}

// Whether each tally holds just those of the first `count` markers that were read in all its
// plants.
spec fn Evidence.leaves_out_missing(self, rows: [Row], cross: Cross, count: Int) -> Bool {
  Cross { child, first, second, .. } = cross
  markers = range_list(0, count)
  @first.size() == markers.count(marker => is_all_read(rows, child, first, first, marker))
    and @second.size() == markers.count(marker => is_all_read(rows, child, second, second, marker))
    and @both.size() == markers.count(marker => is_all_read(rows, child, first, second, marker))
}

// Whether the child and both of its sides were read, and fit.
pub spec fn is_agreement(rows: [Row], cross: Cross, marker: Int) -> Bool {
  is_all_read(rows, cross.child, cross.first, cross.second, marker)
    and not inheritance.is_conflict(rows, cross, marker)
}

// How many of the first `count` markers have this outcome in one of the three comparisons.
pub spec fn outcome_count(
  rows: [Row],
  cross: Cross,
  against: Against,
  outcome: Outcome,
  count: Int,
) -> Int {
  range_list(0, count)
    .count(marker => inheritance.outcome_at(rows, cross, against, marker) == outcome)
}

spec fn Tally.counts(self, rows: [Row], cross: Cross, against: Against, count: Int) -> Bool {
  @agreed == outcome_count(rows, cross, against, :agrees, count)
    and @conflicts == outcome_count(rows, cross, against, :conflicts, count)
    and @silent == outcome_count(rows, cross, against, :silent, count)
}

// Whether every number is what the first `count` markers give.
pub spec fn Evidence.counts(self, rows: [Row], cross: Cross, count: Int) -> Bool {
  @first.counts(rows, cross, :first, count)
    and @second.counts(rows, cross, :second, count)
    and @both.counts(rows, cross, :both, count)
    and @conflicts
      == range_list(0, count).count(marker => inheritance.is_conflict(rows, cross, marker))
}

pub spec fn marker_count(rows: [Row], cross: Cross) -> Int {
  if cross.child < rows.size { rows[cross.child].size } else { 0 }
}

pub spec fn Evidence.is_for(self, rows: [Row], cross: Cross) -> Bool {
  @counts(rows, cross, marker_count(rows, cross))
}
