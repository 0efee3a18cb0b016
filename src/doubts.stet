// Which samples a suggestion leaves in doubt. A *possible stray* would explain the conflicts in
// place of one change. It needn't be a suspect, which takes two families that reject it.
import ./inheritance { Plant }
import ./new_parents { Replacement }
import ./revision { Revision }
import ./standards { Standard }
import ./standing { Standing }
import ./study { Study }
import ./swaps { Swap }

// Unless a cleared plant's old sample is shown to suit its new place, it may belong to neither.
pub fn strays_despite_swap(swap: Swap) -> List<Plant> {
  claim every plant in result { swap.cleared.has(plant) }

  if swap.is_complete { [] } else { swap.cleared }
}

// Whether the sample is a suspect, and some of the families that reject it are repaired, but not
// all. Other new parents explain the rest, so the markers allow either.
fn is_partly_excused(sample: Standing, repaired: [Plant]) -> Bool {
  if not sample.is_suspect() { return false }
  answered = sample.accusers.count(family => family.any(plant => repaired.has(plant)))
  0 < answered < sample.accusers.size
}

// Whether nothing confirms the parent's sample, and only some of the siblings that reject it are
// repaired. A stray would explain them all, and another plant can fit a few by chance.
fn is_partly_replaced(parent: Standing, repaired: [Plant]) -> Bool {
  not parent.is_confirmed and parent.accusers.any(siblings => {
    0 < siblings.count(plant => repaired.has(plant)) < siblings.size
  })
}

// `searched` are the standings when the new parent was found. A suspect stays in doubt for each of
// its families, though the new parent of the first leaves it a suspect no more.
pub fn strays_despite_new_parent(replacement: Replacement, searched: [Standing]) -> List<Plant> {
  claim every plant in result {
    (plant < searched.size and not searched[plant].is_confirmed)
      or (plant == replacement.parent and replacement.standing?.is_confirmed == false)
  }

  repaired = replacement.proposal.repaired
  var strays = List<Plant>()
  for plant, sample in searched {
    if is_partly_excused(sample, repaired) { strays.push(plant) }
  }

  if replacement.standing is some(own) and is_partly_replaced(own, repaired) {
    strays.push_unique(replacement.parent)
  }

  strays
}

// The samples to check for duplicates, in an explanation that takes `plants` out of conflict and
// replaces these parents. A second sample of another plant can pass for that plant's sibling or
// offspring.
pub fn doubtful_samples(
  given: Study,
  revised: Revision,
  standard: Standard,
  plants: [Plant],
  replaced: [Plant],
) -> List<Plant> {
  proved require identical(revised.corrected.verified, given.verified)

  claim study.are_unverified(result, given.verified)
  claim every plant in result {
    replaced.has(plant) or not standing.of_sample(given, standard, plant).is_confirmed
  }

  var doubtful = plants.filter(plant => not standing.of_sample(given, standard, plant).is_confirmed)
  for parent in standing.possible_copies(revised, standard, replaced) {
    doubtful.push_unique(parent)
  }

  doubtful
}
