// The rules for proposing that two samples were exchanged.
import parallel
import ./duplicates
import ./fault { Fault }
import ./inheritance { Plant }
import ./proposals { Proposal }
import ./standards { Standard }
import ./standing { Standing }
import ./study { Study }

pub data Swap {
  proposal: Proposal,
  cleared: List<Plant>,  // The plants whose samples were rejected before it, and aren't after it.
  is_complete: Bool,     // Whether each of the two samples is shown to suit its new place.
}

// The swaps that would repair this plant's cross, whatever they'd do to others.
fn swaps_for(current: Study, standard: Standard, plant: Plant) -> List<(Plant, Plant)> {
  cross = current.crosses[plant]
  problem = Fault(current.rows, cross, standard)
  var pairs = List<(Plant, Plant)>()
  for member in [cross.child] + cross.parents() {
    for other in 0..current.rows.size {
      if problem.is_repaired_by(current.rows, cross.exchanged(member, other)) {
        pairs.push((min(member, other), max(member, other)))
      }
    }
  }

  pairs
}

// Whether a single stray sample would explain the conflicts of all these plants. That's simpler
// than a swap which leaves a sample rejected, since it takes a second mistake to explain that.
fn is_one_stray_enough(current: Study, standard: Standard, plants: [Plant]) -> Bool {
  cross = current.crosses[plants[0]]
  ([cross.child] + cross.parents()).any(member => {
    if not plants.all(plant => current.crosses[plant].involves(member)) { return false }
    stray = standing.of_sample(current, standard, member)
    not stray.is_confirmed and stray.is_accused_by_all(plants)
  })
}

// What a plant's relatives say about the sample that it has before a swap, and the one after it.
data Move { plant: Plant, before: Standing, after: Standing }

fn Move.clears(self) -> Bool { @before.is_accused() and not @after.is_accused() }

// One of the two plants has to end up with a sample that its relatives no longer reject, or a stray
// sample would be swapped with any that happens to suit a few of its offspring.
pub fn assess(current: Study, standard: Standard, a: Plant, b: Plant) -> Swap? {
  claim if result is some(Swap { proposal, cleared, .. }) {
    proposal.change == :swap(a, b)
      and proposals.is_improvement(standard, current, proposal.change, proposal.conflicts_after)
      and study.are_unverified([a, b], current.verified)
      and study.are_unverified(cleared, current.verified)
      and duplicates.is_fair_swap(current.rows, current.crosses, standard, a, b)
  }

  if duplicates.are_hidden_by_swap(current.rows, current.crosses, standard, a, b) { return none }
  proposal = try proposals.assess(current, standard, :swap(a, b))
  swapped = current.after(:swap(a, b))
  moves = [a, b].map(plant => Move {
    plant,
    before: standing.of_sample(current, standard, plant),
    after: standing.of_sample(swapped, standard, plant),
  })

  cleared = moves.filter(move => move.clears()).map(move => move.plant)
  if cleared.is_empty() { return none }

  leaves_one_rejected = moves.any(move => move.after.is_accused())
  involved = proposal.repaired + moves.flat_map(move => move.before.accusers).join([])
  if leaves_one_rejected and is_one_stray_enough(current, standard, involved) { return none }

  is_complete =
    not leaves_one_rejected and moves.all(move => move.clears() or move.after.is_confirmed)
  Swap { proposal, cleared, is_complete }
}

// The swaps that may be proposed for the crosses in conflict.
pub fn all(current: Study, standard: Standard) -> List<Swap> {
  found = parallel.map(current.in_conflict(standard), plant => swaps_for(current, standard, plant))
  assessed = parallel.map(Set.of(found.flat_map(each => each)).keys(), ((a, b)) => {
    assess(current, standard, a, b)
  })

  assessed.filter_map(swap => swap)
}
