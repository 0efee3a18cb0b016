// A cross that's in conflict, and the test of whether another cross would repair it. Conflicts can
// also vanish because a sample has few calls, so a repair has to turn them into agreements.
import ./evidence { Evidence }
import ./inheritance { Against, Comparison, Cross, Row }
import ./standards { Standard }

data Conflict { marker: Size, comparison: Comparison }

pub type Fault {
  pub readonly standard: Standard,
  pub readonly rows: ProofOnly<List<Row>>,
  pub readonly cross: Cross,
  evidence: Evidence,
  conflicts: List<Conflict>,
}
  claim @evidence.is_for(@rows, @cross)
  claim @conflicts.map(conflict => Int(conflict.marker))
    == conflicting_markers(@rows, @cross, evidence.marker_count(@rows, @cross))
  claim every conflict in @conflicts { conflict.comparison.is_at(@rows, @cross, conflict.marker) }

pub fn Fault.new(rows: [Row], cross: Cross, standard: Standard) -> Fault {
  claim result.rows == rows and result.cross == cross and result.standard == standard

  var found = Evidence {}, conflicts = List<Conflict>()
  for marker in 0..rows[cross.child].size {
    // The proof takes a long search without these.
    invariant found.counts(rows, cross, marker)
    invariant conflicts.map(conflict => Int(conflict.marker))
      == conflicting_markers(rows, cross, marker)
    invariant every conflict in conflicts {
      conflict.comparison.is_at(rows, cross, conflict.marker)
    }

    comparison = inheritance.compare(rows, cross, marker)
    found.add(comparison)
    if comparison.has_conflict() { conflicts.push(Conflict { marker, comparison }) }
  }

  Fault { standard, rows: proof_only(rows), cross, evidence: found, conflicts }
}

// Whether the other cross's sides are the parents of the same plant as this one's. If they aren't,
// neither stands for the side that was ruled out, so agreeing with one of them shows nothing.
fn Fault.has_same_sides(self, other: Cross) -> Bool { other.via == @cross.via }

// Whether each comparison that conflicted at a marker now agrees.
fn is_cleared(before: Comparison, after: Comparison, has_same_sides: Bool) -> Bool {
  if after.both is :agrees { return true }
  has_same_sides
    and not after.has_conflict()
    and before.both is not :conflicts
    and (before.first is not :conflicts or after.first is :agrees)
    and (before.second is not :conflicts or after.second is :agrees)
}

// Nearly every candidate fails here, so this looks at as few markers as it can.
fn Fault.is_mostly_cleared(self, rows: [Row], cross: Cross) -> Bool {
  claim if result and not @conflicts.is_empty() { is_mostly_agreement(@rows, @cross, rows, cross) }

  allowance = @standard.allowance(rows[cross.child].size)
  var left = 0, found = Evidence {}
  for at, conflict in @conflicts {
    invariant at - left
      == @conflicts[..at].count(each => becomes_agreement(@rows, @cross, rows, cross, each.marker))
    invariant left == 0 or 2 * left < @conflicts.size

    comparison = inheritance.compare(rows, cross, conflict.marker)
    if is_cleared(conflict.comparison, comparison, @has_same_sides(cross)) { continue }
    left += 1
    found.add(comparison)
    if 2 * left >= @conflicts.size or found.both.conflicts > allowance { return false }
  }

  true
}

// Whether each comparison that was rejected now has enough markers behind it.
fn Fault.is_answered(self, after: Evidence, has_same_sides: Bool) -> Bool {
  if @standard.accepts(after.both) { return true }
  has_same_sides
    and not @standard.rejects(@evidence.both)
    and (not @standard.rejects(@evidence.first) or @standard.accepts(after.first))
    and (not @standard.rejects(@evidence.second) or @standard.accepts(after.second))
}

pub fn Fault.is_repaired_by(self, rows: [Row], cross: Cross) -> Bool {
  claim if result and @standard.is_condemned(@rows, @cross) {
    is_repair(@standard, @rows, @cross, rows, cross)
  }

  proof standards.condemned_cross_has_a_conflict(@rows, @cross, @standard)
  if not @is_mostly_cleared(rows, cross) { return false }
  after = evidence.gather(rows, cross)
  not @standard.is_in_conflict(after) and @is_answered(after, @has_same_sides(cross))
}

// ## What the claims mean

// Whether the new cross, on the new rows, repairs the old one.
pub spec fn is_repair(
  standard: Standard,
  rows: [Row],
  cross: Cross,
  new_rows: [Row],
  new_cross: Cross,
) -> Bool {
  not standard.is_condemned(new_rows, new_cross)
    and is_mostly_agreement(rows, cross, new_rows, new_cross)
    and every against: Against {
      if standard.is_ruled_out(rows, cross, against) {
        standard.has_enough(new_rows, new_cross, :both)
          or (new_cross.via == cross.via and standard.has_enough(new_rows, new_cross, against))
      }
    }
}

spec fn is_mostly_agreement(rows: [Row], cross: Cross, new_rows: [Row], new_cross: Cross) -> Bool {
  conflicts = conflicting_markers(rows, cross, evidence.marker_count(rows, cross))
  2 * conflicts.count(marker => becomes_agreement(rows, cross, new_rows, new_cross, marker))
    > conflicts.size
}

spec fn conflicting_markers(rows: [Row], cross: Cross, count: Int) -> [Int] {
  range_list(0, count).filter(marker => inheritance.is_conflict(rows, cross, marker))
}

spec fn becomes_agreement(
  rows: [Row],
  cross: Cross,
  new_rows: [Row],
  new_cross: Cross,
  marker: Int,
) -> Bool {
  if inheritance.is_conflict(new_rows, new_cross, marker) { return false }
  if inheritance.outcome_at(new_rows, new_cross, :both, marker) is :agrees { return true }
  new_cross.via == cross.via and every against: Against {
    if inheritance.outcome_at(rows, cross, against, marker) is :conflicts {
      inheritance.outcome_at(new_rows, new_cross, against, marker) is :agrees
    }
  }
}
