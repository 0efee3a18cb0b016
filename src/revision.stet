// The study as some of the suggestions leave it, with their new parents and without them.
import ./study { Change, Study }

// A new parent is chosen because it fits, so that fit mustn't confirm a sample, or hide who rejects
// one. `swaps_only` is for those questions: it keeps the breeders' parents.
pub type Revision { pub readonly corrected: Study, pub readonly swaps_only: Study }
  claim @swaps_only.rows == @corrected.rows
  claim identical(@swaps_only.verified, @corrected.verified)

pub fn Revision.new(given: Study) -> Revision {
  claim identical(result.corrected, given) and identical(result.swaps_only, given)

  Revision { corrected: given, swaps_only: given }
}

pub fn Revision.after(self, change: Change) -> Revision {
  claim identical(result.corrected, @corrected.after(change))
  claim result.swaps_only.parentages == @swaps_only.parentages

  Revision {
    corrected: @corrected.after(change),
    swaps_only: if change is :swap(_, _) { @swaps_only.after(change) } else { copy @swaps_only },
  }
}
