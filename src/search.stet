// Looks for single changes that would repair the crosses that are in conflict, and ranks them.
import ./ancestry { Ancestry }
import ./duplicates
import ./evidence { Standard }
import ./new_parents
import ./pedigree { Substitute }
import ./proposals { Proposal }
import ./revision { Revision }
import ./standing { Standing }
import ./swaps

// Whether the markers give no good reason to prefer `best`. A parent with two different values at
// many markers hides reading errors, so a rival may leave the usual number of those, however few
// `best` leaves.
pub fn is_rival(other: Proposal, best: Proposal) -> Bool {
  is_close = other.conflicts_left <= best.conflicts_left + 2 + 3 * best.conflicts_left.isqrt()
  other.repaired.size == best.repaired.size
    and other.repairs_any(best.repaired)
    and (is_close or other.conflicts_left <= other.errors_expected)
}

// Assesses a proposal again, since the suggestions that were made after the search may have changed
// what it repairs, or what the relatives say about its samples.
pub fn reassess(revised: Revision, standard: Standard, proposal: Proposal) -> Proposal? {
  spec now = revised.corrected
  claim if result is not none { not now.moves_verified(proposal.change) }
  claim if result is not none and proposal.change is :swap(a, b) {
    duplicates.is_fair_swap(now.rows, now.crosses, standard, a, b)
  }

  claim if result is some(fresh) and proposal.spares(now.verified) { fresh.spares(now.verified) }

  claim if result is some(fresh) {
    fresh.change == proposal.change
      and proposals.is_improvement(standard, now, fresh.change, fresh.conflicts_after)
  }

  current = revised.corrected
  match proposal.change {
    :swap(a, b) => swaps.assess(current, standard, a, b)
    :reparent(_, Substitute { from, to, .. }) => {
      replaced: Standing? = if from < current.rows.size {
        standing.of_sample(revised.swaps_only, standard, from)
      } else {
        none
      }

      if not new_parents.may_offer(to, standing.of_sample(current, standard, to), replaced) {
        return none
      }

      fresh = try proposals.assess(current, standard, proposal.change)
      var suspects = copy proposal.suspects
      if replaced is some(parent) and new_parents.leaves_in_doubt(parent, fresh.repaired) {
        suspects.push_unique(from)
      }

      Proposal { ..fresh, suspects }
    }
  }
}

// The best come first. They're ranked by the crosses that they repair before the conflicts that
// they leave, since a few conflicts more or less may be reading errors.
pub fn ranked(revised: Revision, standard: Standard, lineage: Ancestry) -> List<Proposal> {
  claim proposals.all_spare(result, revised.corrected.verified)

  found = swaps.all(revised.corrected, standard) + new_parents.all(revised, standard, lineage)
  found.sorted_by(proposal => (-proposal.repaired.size, proposal.conflicts_after))
}
