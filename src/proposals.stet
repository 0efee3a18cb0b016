// A change that might be suggested, and what it would do to the conflicts.
import ./fault { Fault }
import ./inheritance { Plant }
import ./standards { Standard }
import ./study { Change, Study }

pub data Proposal {
  change: Change,
  repaired: List<Plant>,  // The plants whose crosses the change would repair.
  conflicts_left: Int,    // In those crosses.
  errors_expected: Int,   // In those crosses.
  conflicts_after: Int,   // In all crosses.
}

pub fn Proposal.repairs_any(self, plants: [Plant]) -> Bool {
  plants.any(plant => @repaired.has(plant))
}

// Returns none unless the change reduces the total conflicts, repairs a cross and spoils none. A
// verified sample stays where it is.
pub fn assess(before: Study, standard: Standard, change: Change) -> Proposal? {
  claim if result is not none and change is :swap(a, b) { before.is_helped_by_swap(a, b) }
  claim if result is not none { not before.moves_verified(change) }
  claim if result is some(proposal) {
    proposal.change == change and is_improvement(standard, before, change, proposal.conflicts_after)
  }

  if before.moves_verified(change) { return none }
  after = before.after(change)
  conflicts_after = after.total_conflicts()
  if conflicts_after >= before.total_conflicts() { return none }

  var repaired = List<Plant>()
  for plant, found in before.evidence {
    invariant every i in 0..plant { not is_spoiled(standard, before, after, i) }
    invariant every i in repaired { is_repaired(standard, before, after, i) }

    if found == after.evidence[plant] { continue }
    if standard.is_in_conflict(found) {
      problem = Fault(before.rows, before.crosses[plant], standard)
      if problem.is_repaired_by(after.rows, after.crosses[plant]) { repaired.push(plant) }
    } else if standard.is_in_conflict(after.evidence[plant]) {
      return none
    }
  }

  if repaired.is_empty() { return none }
  prove is_repaired(standard, before, after, repaired[0])
  conflicts_left = repaired.sum(plant => after.evidence[plant].conflicts)
  errors_expected =
    standard.expected_errors(repaired.sum(plant => after.evidence[plant].most_read()))
  Proposal { change, repaired, conflicts_left, errors_expected, conflicts_after }
}

// ## What the claims mean

pub spec fn is_in_conflict(standard: Standard, current: Study, plant: Int) -> Bool {
  0 <= plant < current.crosses.size and standard.is_condemned(current.rows, current.crosses[plant])
}

spec fn is_spoiled(standard: Standard, before: Study, after: Study, plant: Int) -> Bool {
  is_in_conflict(standard, after, plant) and not is_in_conflict(standard, before, plant)
}

spec fn is_repaired(standard: Standard, before: Study, after: Study, plant: Int) -> Bool {
  is_in_conflict(standard, before, plant)
    and plant < after.crosses.size
    and fault.is_repair(
      standard,
      before.rows,
      before.crosses[plant],
      after.rows,
      after.crosses[plant],
    )
}

// Whether the change lowers the total to `conflicts_after`, repairs a cross and spoils none.
pub spec fn is_improvement(
  standard: Standard,
  before: Study,
  change: Change,
  conflicts_after: Int,
) -> Bool {
  opaque
  if not (before.after(change) returns _) { return false }
  after = before.after(change)
  conflicts_after == study.total(after.rows, after.crosses)
    and conflicts_after < study.total(before.rows, before.crosses)
    and (any plant in 0..after.crosses.size { is_repaired(standard, before, after, plant) })
    and (every plant in 0..after.crosses.size { not is_spoiled(standard, before, after, plant) })
}
