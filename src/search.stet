// Looks for single changes that would repair the crosses that are in conflict, and ranks them.
import ./ancestry { Ancestry }
import ./new_parents
import ./proposals { Proposal }
import ./revision { Revision }
import ./standards { Standard }
import ./standing { Standing }
import ./study { Change }
import ./swaps

// What one search found, and what the relatives said about each sample at the time.
pub data Search { ranked: List<Proposal>, complete_swaps: Set<Change>, standings: List<Standing> }

// The best proposals come first. They're ranked by the crosses that they repair before the
// conflicts that they leave, since a few conflicts more or less may be reading errors.
pub fn Search.new(revised: Revision, standard: Standard, lineage: Ancestry) -> Search {
  claim standing.vouch_for(result.standings, revised.corrected.verified)

  standings = standing.of_samples(revised.corrected, standard)
  exchanges = swaps.all(revised.corrected, standard)
  found =
    exchanges.map(swap => swap.proposal) + new_parents.all(revised, standard, standings, lineage)

  var complete_swaps = Set<Change>()
  for swap in exchanges {
    if swap.is_complete { complete_swaps.add(swap.proposal.change) }
  }

  Search {
    ranked: found.sorted_by(proposal => (-proposal.repaired.size, proposal.conflicts_after)),
    complete_swaps,
    standings,
  }
}

// Whether the markers give no good reason to prefer `best`. A parent with two different values at
// many markers hides reading errors, so a rival may leave the usual number of those, however few
// `best` leaves.
pub fn is_rival(other: Proposal, best: Proposal) -> Bool {
  is_close = other.conflicts_left <= best.conflicts_left + 2 + 3 * best.conflicts_left.isqrt()
  other.repaired.size == best.repaired.size
    and other.repairs_any(best.repaired)
    and (is_close or other.conflicts_left <= other.errors_expected)
}
