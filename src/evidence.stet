// Adds up a cross's comparisons over all the markers, and judges the totals.
import ./inheritance { Against, Comparison, Cross, Outcome, Plant, Row }

pub data Tally { agreed: Size = 0, conflicts: Size = 0, silent: Size = 0 }

fn Tally.add(edit self, outcome: Outcome) {
  match outcome {
    :agrees => @agreed += 1
    :conflicts => @conflicts += 1
    :silent => @silent += 1
    :unread => {}
  }
}

pub fn Tally.read(self) -> Size { @agreed + @conflicts + @silent }

// The three comparisons are tallied apart, so that markers that were read in only one parent
// neither confirm a cross nor dilute its conflicts.
pub data Evidence {
  first: Tally = Tally {},
  second: Tally = Tally {},
  both: Tally = Tally {},
  conflicts: Size = 0,  // The markers at which any of the three conflicts.
}

pub fn Evidence.add(edit self, comparison: Comparison) {
  claim every rows: [Row], cross: Cross, marker: Size {
    if (old self).counts(rows, cross, marker) and comparison.is_at(rows, cross, marker) {
      @counts(rows, cross, marker + 1)
    }
  }

  @first.add(comparison.first)
  @second.add(comparison.second)
  @both.add(comparison.both)
  if comparison.has_conflict() { @conflicts += 1 }
}

pub fn Evidence.most_read(self) -> Size { max(@first.read(), @second.read()) }

pub spec fn conflict_count(rows: [Row], cross: Cross) -> Int {
  if cross.child >= rows.size { return 0 }
  range_list(0, rows[cross.child].size)
    .count(marker => inheritance.is_conflict(rows, cross, marker))
}

spec fn Tally.size(self) -> Int { @agreed + @conflicts + @silent }

spec fn is_all_read(rows: [Row], child: Plant, one: [Plant], other: [Plant], marker: Int) -> Bool {
  inheritance.call_at(rows, child, marker) is not :missing
    and inheritance.is_read(rows, one, marker)
    and inheritance.is_read(rows, other, marker)
}

// Whether each tally holds just those of the first `count` markers that were read in all its
// plants.
spec fn Evidence.leaves_out_missing(self, rows: [Row], cross: Cross, count: Int) -> Bool {
  Cross { child, first, second, .. } = cross
  markers = range_list(0, count)
  @first.size() == markers.count(marker => is_all_read(rows, child, first, first, marker))
    and @second.size() == markers.count(marker => is_all_read(rows, child, second, second, marker))
    and @both.size() == markers.count(marker => is_all_read(rows, child, first, second, marker))
}

// Whether the child and both of its sides were read, and fit.
pub spec fn is_agreement(rows: [Row], cross: Cross, marker: Int) -> Bool {
  is_all_read(rows, cross.child, cross.first, cross.second, marker)
    and not inheritance.is_conflict(rows, cross, marker)
}

// How many of the first `count` markers have this outcome in one of the three comparisons.
pub spec fn outcome_count(
  rows: [Row],
  cross: Cross,
  against: Against,
  outcome: Outcome,
  count: Int,
) -> Int {
  range_list(0, count)
    .count(marker => inheritance.outcome_at(rows, cross, against, marker) == outcome)
}

spec fn Tally.counts(self, rows: [Row], cross: Cross, against: Against, count: Int) -> Bool {
  @agreed == outcome_count(rows, cross, against, :agrees, count)
    and @conflicts == outcome_count(rows, cross, against, :conflicts, count)
    and @silent == outcome_count(rows, cross, against, :silent, count)
}

// Whether every number is what the first `count` markers give.
pub spec fn Evidence.counts(self, rows: [Row], cross: Cross, count: Int) -> Bool {
  @first.counts(rows, cross, :first, count)
    and @second.counts(rows, cross, :second, count)
    and @both.counts(rows, cross, :both, count)
    and @conflicts
      == range_list(0, count).count(marker => inheritance.is_conflict(rows, cross, marker))
}

pub spec fn marker_count(rows: [Row], cross: Cross) -> Int {
  if cross.child < rows.size { rows[cross.child].size } else { 0 }
}

pub spec fn Evidence.is_for(self, rows: [Row], cross: Cross) -> Bool {
  @counts(rows, cross, marker_count(rows, cross))
}

pub fn gather(rows: [Row], cross: Cross) -> Evidence {
  claim result.is_for(rows, cross)
  claim result.conflicts == conflict_count(rows, cross)
  claim result.leaves_out_missing(rows, cross, rows[cross.child].size)
  claim result.both.agreed
    == range_list(0, rows[cross.child].size).count(marker => is_agreement(rows, cross, marker))

  var evidence = Evidence {}
  for marker in 0..rows[cross.child].size {
    // The proof takes a long search without these.
    invariant evidence.leaves_out_missing(rows, cross, marker)
    invariant evidence.counts(rows, cross, marker)

    evidence.add(inheritance.compare(rows, cross, marker))
  }

  evidence
}

pub type Percent = Decimal(2) where 0 <= it <= 100, "should be from 0 to 100"
pub type MarkerCount = Int where it >= 1, "should be at least 1"

// `error_rate` is the share of markers that reading errors make conflict, on average.
pub data Standard { error_rate: Percent = 1, min_markers: MarkerCount = 10 }

pub fn Standard.expected_errors(self, markers_read: Size) -> Int {
  markers_read * @error_rate.units / 10_000
}

// The most conflicts that are put down to reading errors: the expected number, and three standard
// deviations. A flat share would be too strict for a few markers, and too lax for thousands.
pub fn Standard.allowance(self, markers_read: Size) -> Int {
  claim every conflicts: Int {
    (conflicts > result) == @is_too_many(conflicts, markers_read)
  }

  expected = markers_read * @error_rate.units  // This is in ten-thousandths of a conflict.
  if expected == 0 { return 0 }
  margin = (90_000 * expected).isqrt()
  prove every conflicts: Int {
    (10_000 * conflicts - expected > margin)
      == is_above_root(10_000 * conflicts - expected, 90_000 * expected)
  }

  max(1, (expected + margin) / 10_000)
}

// The same rule with no rounding. The variance of a count of rare errors is their expected number.
pub spec fn Standard.is_too_many(self, conflicts: Int, markers_read: Int) -> Bool {
  expected = markers_read * @error_rate.units
  if expected == 0 { return conflicts > 0 }
  conflicts > 1 and is_above_root(10_000 * conflicts - expected, 9 * 10_000 * expected)
}

spec fn is_above_root(number: Int, square: Int) -> Bool {
  opaque
  number > 0 and number * number > square
}

pub fn Standard.rejects(self, tally: Tally) -> Bool {
  claim result == @rules_out(tally)

  tally.conflicts > @allowance(tally.read())
}

pub fn Standard.accepts(self, tally: Tally) -> Bool {
  claim result == @confirms(tally)

  tally.agreed >= @min_markers and not @rejects(tally)
}

pub table Verdict | text: Str {
  consistent      | "consistent"
  reading_errors  | "reading errors"
  in_conflict     | "in conflict"
  unproven        | "not enough evidence"
}

pub spec fn Standard.rules_out(self, tally: Tally) -> Bool {
  @is_too_many(tally.conflicts, tally.size())
}

pub spec fn Standard.confirms(self, tally: Tally) -> Bool {
  tally.agreed >= @min_markers and not @rules_out(tally)
}

// Any one of the three comparisons is enough.
pub spec fn Standard.condemns(self, evidence: Evidence) -> Bool {
  @rules_out(evidence.first) or @rules_out(evidence.second) or @rules_out(evidence.both)
}

// The next three say the same of a cross's calls, with no tallies in between.
pub spec fn Standard.is_ruled_out(self, rows: [Row], cross: Cross, against: Against) -> Bool {
  count = marker_count(rows, cross)
  agreed = outcome_count(rows, cross, against, :agrees, count)
  conflicts = outcome_count(rows, cross, against, :conflicts, count)
  @is_too_many(conflicts, agreed + conflicts + outcome_count(rows, cross, against, :silent, count))
}

pub spec fn Standard.has_enough(self, rows: [Row], cross: Cross, against: Against) -> Bool {
  outcome_count(rows, cross, against, :agrees, marker_count(rows, cross)) >= @min_markers
}

pub spec fn Standard.is_condemned(self, rows: [Row], cross: Cross) -> Bool {
  @is_ruled_out(rows, cross, :first)
    or @is_ruled_out(rows, cross, :second)
    or @is_ruled_out(rows, cross, :both)
}

pub fn Standard.is_in_conflict(self, evidence: Evidence) -> Bool {
  claim result == @condemns(evidence)

  @rejects(evidence.first) or @rejects(evidence.second) or @rejects(evidence.both)
}

// Gathers the evidence, but returns none as soon as it has more conflicts with both sides than all
// the markers together would allow. For most plants that are tried as a parent, that's early.
pub fn Standard.gather_unless_ruled_out(self, rows: [Row], cross: Cross) -> Evidence? {
  claim if result is some(found) { found.is_for(rows, cross) }
  claim if result is none { @is_ruled_out(rows, cross, :both) }

  allowance = @allowance(rows[cross.child].size)
  var evidence = Evidence {}
  for marker in 0..rows[cross.child].size {
    invariant evidence.counts(rows, cross, marker)

    evidence.add(inheritance.compare(rows, cross, marker))
    if evidence.both.conflicts > allowance {
      proof stays_ruled_out(self, rows, cross, marker + 1)
      return none
    }
  }

  evidence
}

// Later markers can't take a conflict away, and markers that weren't read only lower the allowance.
proof fn stays_ruled_out(standard: Standard, rows: [Row], cross: Cross, seen: Int) {
  spec count = marker_count(rows, cross)
  spec so_far = outcome_count(rows, cross, :both, :conflicts, seen)

  require 0 <= seen <= count, standard.is_too_many(so_far, count)

  claim standard.is_ruled_out(rows, cross, :both)

  spec conflicts = outcome_count(rows, cross, :both, :conflicts, count)
  spec compared = outcome_count(rows, cross, :both, :agrees, count)
    + conflicts
    + outcome_count(rows, cross, :both, :silent, count)
  stays_too_many(standard, so_far, count, conflicts, compared)
}

proof fn stays_too_many(standard: Standard, conflicts: Int, markers: Int, more: Int, fewer: Int) {
  require standard.is_too_many(conflicts, markers), conflicts <= more, 0 <= fewer <= markers

  claim standard.is_too_many(more, fewer)
}

// Why the markers don't confirm a cross that isn't in conflict.
pub type Shortfall =
  | few_markers
  | stand_ins             // Several ancestors have so many values that nearly any sample fits.
  | unshown(List<Plant>)  // A line with nothing of these parents would conflict nowhere either.

// This stops as soon as it has enough markers, which for a true line is early.
fn is_shown(rows: [Row], cross: Cross, own: [Plant], other: [Plant], allowance: Int) -> Bool {
  proved require (own == cross.first and other == cross.second)
    or (own == cross.second and other == cross.first)

  claim result == (showing_count(rows, cross, own, other, marker_count(rows, cross)) > allowance)

  var count = 0
  for marker in 0..rows[cross.child].size {
    invariant count == showing_count(rows, cross, own, other, marker)

    if count > allowance { return true }
    if inheritance.shows(rows, cross, own, other, marker) { count += 1 }
  }

  count > allowance
}

// Whether the line shows `parent`, which is one side of its cross.
pub fn Standard.is_parent_shown(
  self,
  rows: [Row],
  cross: Cross,
  evidence: Evidence,
  parent: Plant,
) -> Bool {
  proved require evidence.is_for(rows, cross)

  claim if cross.first == [parent] { result == @shows(rows, cross, cross.first, cross.second) }
  claim if cross.first != [parent] { result == @shows(rows, cross, cross.second, cross.first) }

  prove evidence.both.size() == fully_read_count(rows, cross)
  allowance = @allowance(evidence.both.read())
  if cross.first == [parent] {
    is_shown(rows, cross, cross.first, cross.second, allowance)
  } else {
    is_shown(rows, cross, cross.second, cross.first, allowance)
  }
}

pub fn Standard.shortfall(self, rows: [Row], cross: Cross, evidence: Evidence) -> Shortfall? {
  proved require evidence.is_for(rows, cross)

  claim (result is none) == (evidence.both.agreed >= @min_markers and @is_telling(rows, cross))

  if evidence.both.agreed < @min_markers { return :few_markers }
  ([first], [second]) = (cross.first, cross.second) else return :stand_ins
  if not cross.is_selfed or first == second { return none }

  prove evidence.both.size() == fully_read_count(rows, cross)
  allowance = @allowance(evidence.both.read())
  var unshown = List<Plant>()
  if not is_shown(rows, cross, cross.first, cross.second, allowance) { unshown.push(first) }
  if not is_shown(rows, cross, cross.second, cross.first, allowance) { unshown.push(second) }
  if unshown.is_empty() { none } else { :unshown(unshown.sorted()) }
}

spec fn fully_read_count(rows: [Row], cross: Cross) -> Int {
  range_list(0, marker_count(rows, cross))
    .count(marker => is_all_read(rows, cross.child, cross.first, cross.second, marker))
}

// How many of the first `count` markers show the side `own`.
spec fn showing_count(rows: [Row], cross: Cross, own: [Plant], other: [Plant], count: Int) -> Int {
  range_list(0, count).count(marker => {
    is_agreement(rows, cross, marker)
      and inheritance.has_value_of_only(rows, cross.child, own, other, marker)
  })
}

// Whether more markers show the side `own` than reading errors would.
spec fn Standard.shows(self, rows: [Row], cross: Cross, own: [Plant], other: [Plant]) -> Bool {
  showing = showing_count(rows, cross, own, other, marker_count(rows, cross))
  @is_too_many(showing, fully_read_count(rows, cross))
}

// Whether the child is selfed from a cross of two different sides, and doesn't show both.
spec fn Standard.may_have_failed(self, rows: [Row], cross: Cross) -> Bool {
  Cross { first, second, .. } = cross
  cross.is_selfed
    and first != second
    and not (@shows(rows, cross, first, second) and @shows(rows, cross, second, first))
}

// Whether markers that agree are enough to confirm this cross.
pub spec fn Standard.is_telling(self, rows: [Row], cross: Cross) -> Bool {
  cross.first.size == 1 and cross.second.size == 1 and not @may_have_failed(rows, cross)
}

pub fn Standard.verdict(self, rows: [Row], cross: Cross, evidence: Evidence) -> Verdict {
  proved require evidence.is_for(rows, cross)

  spec is_enough = evidence.both.agreed >= @min_markers and @is_telling(rows, cross)
  claim if result is :consistent | :reading_errors { is_enough }
  claim if result is :consistent { evidence.conflicts == 0 }
  claim if result is :reading_errors { evidence.conflicts > 0 }
  claim (result is :in_conflict) == @condemns(evidence)
  claim if result is :unproven { not is_enough }

  if @is_in_conflict(evidence) {
    :in_conflict
  } else if @shortfall(rows, cross, evidence) is not none {
    :unproven
  } else if evidence.conflicts > 0 {
    :reading_errors
  } else {
    :consistent
  }
}

// Where no marker breaks the rule of inheritance, the pedigree is never accused of anything, and
// it's confirmed as soon as enough markers were read, if they're telling.
pub proof fn true_pedigree_is_never_accused(
  rows: [Row],
  cross: Cross,
  found: Evidence,
  standard: Standard,
) {
  require found.is_for(rows, cross)
  require every marker in 0..marker_count(rows, cross) {
    not inheritance.is_conflict(rows, cross, marker)
  }

  spec fully_read = fully_read_count(rows, cross)
  spec is_enough = fully_read >= standard.min_markers and standard.is_telling(rows, cross)
  claim if standard.verdict(rows, cross, found) returns verdict {
    if is_enough { verdict is :consistent } else { verdict is :unproven }
  }

  prove every against: Against {
    outcome_count(rows, cross, against, :conflicts, marker_count(rows, cross)) == 0
  }

  prove found.conflicts == 0
  prove found.both.agreed == fully_read
}

// Which parent is written first changes neither the verdict nor the numbers beside it.
pub proof fn parents_order_is_ignored(
  rows: [Row],
  cross: Cross,
  found: Evidence,
  reversed: Evidence,
  standard: Standard,
) {
  spec other = Cross { ..cross, first: cross.second, second: cross.first }

  require found.is_for(rows, cross), reversed.is_for(rows, other)

  claim reversed == Evidence { ..found, first: found.second, second: found.first }
  claim if standard.verdict(rows, cross, found) returns one {
    if standard.verdict(rows, other, reversed) returns same { one == same }
  }

  prove every marker: Int {
    inheritance.is_conflict(rows, cross, marker) == inheritance.is_conflict(rows, other, marker)
      and inheritance.outcome_at(rows, cross, :first, marker)
        == inheritance.outcome_at(rows, other, :second, marker)
      and inheritance.outcome_at(rows, cross, :second, marker)
        == inheritance.outcome_at(rows, other, :first, marker)
      and inheritance.outcome_at(rows, cross, :both, marker)
        == inheritance.outcome_at(rows, other, :both, marker)
  }

  prove fully_read_count(rows, cross) == fully_read_count(rows, other)
  prove every own: [Plant], rest: [Plant], count: Int {
    showing_count(rows, cross, own, rest, count) == showing_count(rows, other, own, rest, count)
  }
}

// A line that has no value but its mother's may come from a failed cross, and is never confirmed.
pub proof fn copy_of_a_parent_is_never_confirmed(
  rows: [Row],
  cross: Cross,
  found: Evidence,
  standard: Standard,
  mother: [Plant],
) {
  require found.is_for(rows, cross), cross.is_selfed, cross.first != cross.second
  require mother == cross.first or mother == cross.second
  require every marker: Int {
    if inheritance.call_at(rows, cross.child, marker) is :pair(a, b) {
      inheritance.could_give(rows, mother, marker, a)
        and inheritance.could_give(rows, mother, marker, b)
    }
  }

  claim if standard.verdict(rows, cross, found) returns verdict {
    verdict is :unproven | :in_conflict
  }

  spec father = if mother == cross.first { cross.second } else { cross.first }
  prove showing_count(rows, cross, father, mother, marker_count(rows, cross)) == 0
}

pub proof fn condemned_cross_has_a_conflict(rows: [Row], cross: Cross, standard: Standard) {
  claim if standard.is_condemned(rows, cross) { conflict_count(rows, cross) > 0 }

  prove every against: Against {
    outcome_count(rows, cross, against, :conflicts, marker_count(rows, cross))
      <= conflict_count(rows, cross)
  }
}
