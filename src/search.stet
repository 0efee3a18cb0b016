// Looks for single changes that would repair the crosses that are in conflict.
import parallel
import ./evidence { Standard }
import ./fault { Fault }
import ./inheritance { Plant }
import ./study { Change, Study }

// `repaired` are the plants whose crosses the change would repair.
pub data Proposal { change: Change, repaired: List<Plant>, conflicts_after: Int }

// Returns none unless the change reduces the total conflicts, repairs a cross and spoils none.
pub fn assess(before: Study, standard: Standard, change: Change) -> Proposal? {
  after = before.after(change)
  conflicts_after = after.total_conflicts()
  if conflicts_after >= before.total_conflicts() { return none }

  var repaired = List<Plant>()
  for plant, found in before.evidence {
    if found == after.evidence[plant] { continue }
    if standard.is_in_conflict(found) {
      problem = Fault(before.rows, before.crosses[plant], standard)
      if problem.is_repaired_by(after.rows, after.crosses[plant]) { repaired.push(plant) }
    } else if standard.is_in_conflict(after.evidence[plant]) {
      return none
    }
  }

  if repaired.is_empty() { none } else { Proposal { change, repaired, conflicts_after } }
}

// The swaps that would repair this plant's cross, whatever they'd do to others.
fn swaps_for(current: Study, standard: Standard, plant: Plant) -> List<Change> {
  cross = current.crosses[plant]
  problem = Fault(current.rows, cross, standard)
  var swaps = List<Change>()
  for member in Set.of(cross.plants()) {
    for other in 0..current.rows.size {
      if problem.is_repaired_by(current.rows, cross.exchanged(member, other)) {
        swaps.push(:swap(min(member, other), max(member, other)))
      }
    }
  }

  swaps
}

// The best come first. They're ranked by the crosses that they repair before the conflicts that
// they leave, since a few conflicts more or less may be reading errors.
pub fn proposals(current: Study, standard: Standard) -> List<Proposal> {
  found = parallel.map(current.in_conflict(standard), plant => swaps_for(current, standard, plant))
  changes = Set.of(found.flat_map(swaps => swaps)).keys()
  assessed = parallel.map(changes, change => assess(current, standard, change))
  assessed
    .filter_map(proposal => proposal)
    .sorted_by(proposal => (-proposal.repaired.size, proposal.conflicts_after))
}
