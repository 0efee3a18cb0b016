// How many conflicts reading errors explain, and how many markers have to agree.
import ./evidence { Evidence, Tally, conflict_count, marker_count, outcome_count }
import ./inheritance { Against, Cross, Row }

pub type Percent = Decimal(2) where 0 <= it <= 100, "should be from 0 to 100"
pub type MarkerCount = Int where it >= 1, "should be at least 1"

// `error_rate` is the share of markers that reading errors make conflict, on average.
pub data Standard { error_rate: Percent = 1, min_markers: MarkerCount = 10 }

pub fn Standard.expected_errors(self, markers_read: Size) -> Int {
  markers_read * @error_rate.units / 10_000
}

// The most conflicts that are put down to reading errors: the expected number, and three standard
// deviations. A flat share would be too strict for a few markers, and too lax for thousands.
pub fn Standard.allowance(self, markers_read: Size) -> Int {
  claim every conflicts: Int {
    (conflicts > result) == @is_too_many(conflicts, markers_read)
  }

  expected = markers_read * @error_rate.units  // This is in ten-thousandths of a conflict.
  if expected == 0 { return 0 }
  margin = (90_000 * expected).isqrt()
  prove every conflicts: Int {
    (10_000 * conflicts - expected > margin)
      == is_above_root(10_000 * conflicts - expected, 90_000 * expected)
  }

  max(1, (expected + margin) / 10_000)
}

pub fn Standard.rejects(self, tally: Tally) -> Bool {
  claim result == @rules_out(tally)

  tally.conflicts > @allowance(tally.read())
}

pub fn Standard.accepts(self, tally: Tally) -> Bool {
  claim result == @confirms(tally)

  tally.agreed >= @min_markers and not @rejects(tally)
}

pub fn Standard.is_in_conflict(self, found: Evidence) -> Bool {
  claim result == @condemns(found)

  @rejects(found.first) or @rejects(found.second) or @rejects(found.both)
}

// Gathers the evidence, but returns none as soon as it has more conflicts with both sides than all
// the markers together would allow. For most plants that are tried as a parent, that's early.
pub fn Standard.gather_unless_ruled_out(self, rows: [Row], cross: Cross) -> Evidence? {
  claim if result is some(all) { all.is_for(rows, cross) }
  claim if result is none { @is_ruled_out(rows, cross, :both) }

  allowance = @allowance(rows[cross.child].size)
  var found = Evidence {}
  for marker in 0..rows[cross.child].size {
    invariant found.counts(rows, cross, marker)

    found.add(inheritance.compare(rows, cross, marker))
    if found.both.conflicts > allowance {
      proof stays_ruled_out(self, rows, cross, marker + 1)
      return none
    }
  }

  found
}

// ## What the claims mean

// The same rule with no rounding. The variance of a count of rare errors is their expected number.
pub spec fn Standard.is_too_many(self, conflicts: Int, markers_read: Int) -> Bool {
  expected = markers_read * @error_rate.units
  if expected == 0 { return conflicts > 0 }
  conflicts > 1 and is_above_root(10_000 * conflicts - expected, 9 * 10_000 * expected)
}

spec fn is_above_root(number: Int, square: Int) -> Bool {
  opaque
  number > 0 and number * number > square
}

pub spec fn Standard.rules_out(self, tally: Tally) -> Bool {
  @is_too_many(tally.conflicts, tally.size())
}

pub spec fn Standard.confirms(self, tally: Tally) -> Bool {
  tally.agreed >= @min_markers and not @rules_out(tally)
}

// Any one of the three comparisons is enough.
pub spec fn Standard.condemns(self, found: Evidence) -> Bool {
  @rules_out(found.first) or @rules_out(found.second) or @rules_out(found.both)
}

// The next three say the same of a cross's calls, with no tallies in between.
pub spec fn Standard.is_ruled_out(self, rows: [Row], cross: Cross, against: Against) -> Bool {
  count = marker_count(rows, cross)
  agreed = outcome_count(rows, cross, against, :agrees, count)
  conflicts = outcome_count(rows, cross, against, :conflicts, count)
  @is_too_many(conflicts, agreed + conflicts + outcome_count(rows, cross, against, :silent, count))
}

pub spec fn Standard.has_enough(self, rows: [Row], cross: Cross, against: Against) -> Bool {
  outcome_count(rows, cross, against, :agrees, marker_count(rows, cross)) >= @min_markers
}

pub spec fn Standard.is_condemned(self, rows: [Row], cross: Cross) -> Bool {
  @is_ruled_out(rows, cross, :first)
    or @is_ruled_out(rows, cross, :second)
    or @is_ruled_out(rows, cross, :both)
}

// Later markers can't take a conflict away, and markers that weren't read only lower the allowance.
proof fn stays_ruled_out(standard: Standard, rows: [Row], cross: Cross, seen: Int) {
  spec count = marker_count(rows, cross)
  spec so_far = outcome_count(rows, cross, :both, :conflicts, seen)

  require 0 <= seen <= count, standard.is_too_many(so_far, count)

  claim standard.is_ruled_out(rows, cross, :both)

  spec conflicts = outcome_count(rows, cross, :both, :conflicts, count)
  spec compared = outcome_count(rows, cross, :both, :agrees, count)
    + conflicts
    + outcome_count(rows, cross, :both, :silent, count)
  stays_too_many(standard, so_far, count, conflicts, compared)
}

proof fn stays_too_many(standard: Standard, conflicts: Int, markers: Int, more: Int, fewer: Int) {
  require standard.is_too_many(conflicts, markers), conflicts <= more, 0 <= fewer <= markers

  claim standard.is_too_many(more, fewer)
}

pub proof fn condemned_cross_has_a_conflict(rows: [Row], cross: Cross, standard: Standard) {
  claim if standard.is_condemned(rows, cross) { conflict_count(rows, cross) > 0 }

  prove every against: Against {
    outcome_count(rows, cross, against, :conflicts, marker_count(rows, cross))
      <= conflict_count(rows, cross)
  }
}
