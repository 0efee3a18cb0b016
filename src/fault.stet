// A cross that's in conflict, and the test of whether another cross would repair it. Conflicts can
// also vanish because a sample has few calls, so a repair has to turn them into agreements.
import ./evidence { Evidence, Standard }
import ./inheritance { Comparison, Cross, Row }

data Conflict { marker: Size, comparison: Comparison }

pub type Fault { standard: Standard, cross: Cross, evidence: Evidence, conflicts: List<Conflict> }

pub fn Fault.new(rows: [Row], cross: Cross, standard: Standard) -> Fault {
  var found = Evidence {}, conflicts = List<Conflict>()
  for marker in 0..rows[cross.child].size {
    comparison = inheritance.compare(rows, cross, marker)
    found.add(comparison)
    if comparison.has_conflict() { conflicts.push(Conflict { marker, comparison }) }
  }

  Fault { standard, cross, evidence: found, conflicts }
}

// Whether the other cross's sides are the parents of the same plant as this one's. If they aren't,
// neither stands for the side that was ruled out, so agreeing with one of them shows nothing.
fn Fault.has_same_sides(self, other: Cross) -> Bool { other.via == @cross.via }

// Whether each comparison that conflicted at a marker now agrees.
fn is_cleared(before: Comparison, after: Comparison, has_same_sides: Bool) -> Bool {
  if after.both is :agrees { return true }
  has_same_sides
    and before.both is not :conflicts
    and (before.first is not :conflicts or after.first is :agrees)
    and (before.second is not :conflicts or after.second is :agrees)
}

// Nearly every candidate fails here, so this looks at as few markers as it can.
fn Fault.is_mostly_cleared(self, rows: [Row], cross: Cross) -> Bool {
  allowance = @standard.allowance(rows[cross.child].size)
  var left = 0, found = Evidence {}
  for conflict in @conflicts {
    comparison = inheritance.compare(rows, cross, conflict.marker)
    if is_cleared(conflict.comparison, comparison, @has_same_sides(cross)) { continue }
    left += 1
    found.add(comparison)
    if 2 * left >= @conflicts.size or found.both.conflicts > allowance { return false }
  }

  true
}

// Whether each comparison that was rejected now has enough markers behind it.
fn Fault.is_answered(self, after: Evidence, has_same_sides: Bool) -> Bool {
  if @standard.accepts(after.both) { return true }
  has_same_sides
    and not @standard.rejects(@evidence.both)
    and (not @standard.rejects(@evidence.first) or @standard.accepts(after.first))
    and (not @standard.rejects(@evidence.second) or @standard.accepts(after.second))
}

pub fn Fault.is_repaired_by(self, rows: [Row], cross: Cross) -> Bool {
  if not @is_mostly_cleared(rows, cross) { return false }
  after = evidence.gather(rows, cross)
  not @standard.is_in_conflict(after) and @is_answered(after, @has_same_sides(cross))
}
