// The changes that are suggested to the office to remove conflicts. Only this module can add one,
// so the rules about what may be suggested are kept here.
import ./ancestry { Ancestry, Link }
import ./doubts
import ./duplicates { Duplicate }
import ./inheritance { Plant }
import ./new_parents
import ./pedigree
import ./proposals { Proposal }
import ./revision { Revision }
import ./search { Search }
import ./standards { Standard }
import ./standing { Standing }
import ./study { Change, Study }
import ./swaps

// The markers don't rule out that one of `possible_strays` is mislabeled instead.
pub data Choice { change: Change, conflicts_after: Int, possible_strays: List<Plant> }

// The first choice fits best, and takes `plants` out of conflict. The markers don't rule out the
// others, which repair as many crosses.
pub data Explanation {
  plants: List<Plant>,
  conflicts_before: Int,
  choices: List<Choice>,
  doubtful: List<Plant>,        // The samples that were checked for duplicates.
  duplicates: List<Duplicate>,  // Among the samples as the explanations above leave them.
  before: ProofOnly<Study>,     // The study after the first choice of each explanation above.
}

pub fn Explanation.possible_strays(self) -> List<Plant> {
  Set.of(@choices.flat_map(choice => choice.possible_strays)).keys()
}

// Whether the choices are all swaps, and show where both samples belong.
pub fn are_sure_swaps(choices: [Choice]) -> Bool {
  choices.all(choice => choice.change is :swap(_, _) and choice.possible_strays.is_empty())
}

// The parents that any of the choices replaces, in the order of their numbers.
fn replaced_by(choices: [Choice]) -> List<Plant> {
  var parents = Set<Plant>()
  for choice in choices {
    if choice.change is :reparent(_, substitute) { parents.add(substitute.from) }
  }

  parents.keys().sorted()
}

pub type Advice {
  pub readonly standard: Standard,

  // The declared links and all the suggested ones. None is ever removed, so that there's no loop
  // whichever suggestions the office accepts.
  pub readonly lineage: Ancestry,
  pub readonly given: Study,
  pub readonly revised: Revision,  // After the first choice of each explanation.
  pub readonly explanations: List<Explanation>,
}
  claim every explanation in @explanations {
    every choice in explanation.choices { is_allowed(choice.change, @given, @lineage.links) }
  }

  // No suggestion moves a verified sample, or doubts one.
  claim identical(@revised.corrected.verified, @given.verified)
  claim every explanation in @explanations {
    every choice in explanation.choices { choice.spares(@given.verified) }
  }

  claim every explanation in @explanations {
    study.are_unverified(explanation.doubtful, @given.verified)
  }

  // No plant is exchanged with its parent when its two parents' samples match.
  claim every explanation in @explanations {
    every choice in explanation.choices {
      choice.hides_no_match(@given, explanation.before, @standard)
    }
  }

  claim pedigree.are_linked(@given.parentages, @lineage.links)
  claim pedigree.are_linked(@revised.corrected.parentages, @lineage.links)

  // Each explanation starts where the one above it ends, and each choice improves on that.
  claim every explanation in @explanations { explanation.is_sound(@standard) }
  claim leads_to(@given, @explanations, @revised.corrected)

// Returns whether the change may be suggested, and if so records its links. Nobody has to accept
// the earlier suggestions, so a swap also has to help without them, and none of them excuses a
// match between the declared parents.
fn Advice.admit(edit self, change: Change) -> Bool {
  claim if result { is_allowed(change, @given, @lineage.links) }
  claim if result and change is :swap(a, b) {
    duplicates.is_fair_swap(@given.rows, @given.crosses, @standard, a, b)
      and duplicates.is_fair_swap(@revised.corrected.rows, @given.crosses, @standard, a, b)
  }

  claim (old @lineage.links).is_prefix_of(@lineage.links)

  match change {
    :swap(a, b) => {
      @given.after(change).total_conflicts() < @given.total_conflicts()
        and not duplicates.are_hidden_by_swap(@given.rows, @given.crosses, @standard, a, b)
        and not duplicates.are_hidden_by_swap(
          @revised.corrected.rows, @given.crosses, @standard, a, b,
        )
    }
    :reparent(plants, substitute) => {
      links = plants.map(child => Link { child, parent: substitute.to })
      @lineage = @lineage.with_links(links) else return false
      true
    }
  }
}

// What the change would do after the suggestions so far, and the possible strays that it leaves.
// `searched` are the standings that the search saw.
fn Advice.proposal_with_strays(
  self,
  change: Change,
  searched: [Standing],
) -> (Proposal, List<Plant>)? {
  match change {
    :swap(a, b) => {
      swap = try swaps.assess(@revised.corrected, @standard, a, b)
      (swap.proposal, doubts.strays_despite_swap(swap))
    }
    :reparent(plants, substitute) => {
      replacement = try new_parents.assess(@revised, @standard, plants, substitute)
      (replacement.proposal, doubts.strays_despite_new_parent(replacement, searched))
    }
  }
}

// Returns none if the proposal may not be suggested, or if suggestions that were made since the
// search have changed what it repairs.
fn Advice.choice_for(edit self, proposal: Proposal, searched: [Standing]) -> Choice? {
  proved require standing.vouch_for(searched, @given.verified)

  claim if result is some(choice) {
    choice.change == proposal.change
      and choice.improves(@revised.corrected, @standard)
      and choice.spares(@given.verified)
      and choice.hides_no_match(@given, @revised.corrected, @standard)
      and is_allowed(choice.change, @given, @lineage.links)
  }

  claim (old @lineage.links).is_prefix_of(@lineage.links)

  (fresh, possible_strays) = try @proposal_with_strays(proposal.change, searched)
  if fresh.repaired != proposal.repaired or not @admit(proposal.change) { return none }
  Choice { change: proposal.change, conflicts_after: fresh.conflicts_after, possible_strays }
}

// The next explanation. `after` is the study that its first choice leaves.
fn Advice.explanation_of(self, take choices: List<Choice>, after: Study) -> Explanation {
  claim result.choices == old choices and identical(result.before, @revised.corrected)
  claim result.conflicts_before == study.total(result.before.rows, result.before.crosses)
  claim study.are_unverified(result.doubtful, @given.verified)

  before = @revised.corrected
  plants = before.in_conflict(@standard)
    .filter(plant => not @standard.is_in_conflict(after.evidence[plant]))
  replaced = replaced_by(choices)
  doubtful: List<Plant> = if are_sure_swaps(choices) {
    []
  } else {
    doubts.doubtful_samples(@given, @revised, @standard, plants, replaced)
  }

  Explanation {
    plants,
    conflicts_before: before.total_conflicts(),
    choices,
    doubtful,
    duplicates: duplicates.among(before.rows, @standard, doubtful, plants, replaced),
    before: proof_only(before),
  }
}

// Suggests `best` if it still holds, along with its rivals among the `lesser` proposals. Returns
// whether it did.
fn Advice.consider(edit self, best: Proposal, lesser: [Proposal], searched: [Standing]) -> Bool {
  proved require standing.vouch_for(searched, @given.verified)

  claim (old @lineage.links).is_prefix_of(@lineage.links)

  first = @choice_for(best, searched) else return false
  var choices: List<Choice> = [first]
  for other in lesser {
    invariant every choice in choices { is_allowed(choice.change, @given, @lineage.links) }
    invariant every choice in choices { choice.spares(@given.verified) }
    invariant every choice in choices {
      choice.hides_no_match(@given, @revised.corrected, @standard)
    }

    if search.is_rival(other, best) and @choice_for(other, searched) is some(choice) {
      choices.push(choice)
    }
  }

  after = @revised.after(best.change)
  @explanations.push(@explanation_of(choices, after.corrected))
  @revised = after
  true
}

// Searches once, and suggests what it can. A proposal waits for the next search if a better one may
// have appeared meanwhile: if its cross has changed, or if a sample that has moved might now suit
// it. But a sample that has found its place suits no other, so a swap that would move it again is
// dropped, and keeps nothing waiting. Otherwise a tray of swaps would take a search for each.
fn Advice.search_once(edit self) {
  claim (old @lineage.links).is_prefix_of(@lineage.links)

  at_first = copy @revised.corrected.evidence
  Search { ranked, complete_swaps, standings } = Search(@revised, @standard, @lineage)
  var waiting = Set<Plant>(), settled = Set<Plant>(), has_swapped = false
  for rank, proposal in ranked {
    if proposal.change is :swap(a, b) and (settled.has(a) or settled.has(b)) { continue }
    is_swap = proposal.change is :swap(_, _)
    is_stale = proposal.repaired.any(plant => {
      waiting.has(plant) or @revised.corrected.evidence[plant] != at_first[plant]
    })

    if is_stale or (has_swapped and not is_swap) {
      waiting.extend(proposal.repaired)
    } else if @consider(proposal, ranked[rank + 1..], standings)
        and proposal.change is :swap(a, b) {
      has_swapped = true
      if complete_swaps.has(proposal.change) { settled.extend([a, b]) }
    }
  }
}

// One mistake can hide another in the same cross, so this searches until it finds nothing new.
pub fn advise(take given: Study, take lineage: Ancestry, standard: Standard) -> Advice {
  proved require pedigree.are_linked(given.parentages, lineage.links)

  claim identical(result.given, old given) and result.standard == standard
  claim (old lineage.links).is_prefix_of(result.lineage.links)

  var advice = Advice { standard, lineage, given, revised: Revision(given), explanations: [] }

  loop {
    count = advice.explanations.size
    advice.search_once()
    if advice.explanations.size == count { return advice }
  }
}

// ## What the claims mean

spec fn Explanation.is_sound(self, standard: Standard) -> Bool {
  @conflicts_before == study.total(@before.rows, @before.crosses)
    and every choice in @choices { choice.improves(@before, standard) }
}

spec fn Choice.improves(self, before: Study, standard: Standard) -> Bool {
  proposals.is_improvement(standard, before, @change, @conflicts_after)
}

spec fn Choice.spares(self, verified: Set<Plant>) -> Bool {
  study.are_unverified(@possible_strays, verified)
    and (if @change is :swap(a, b) { not verified.has(a) and not verified.has(b) } else { true })
}

// That's without the suggestions above, with only their swaps, and with them all.
spec fn Choice.hides_no_match(self, given: Study, before: Study, standard: Standard) -> Bool {
  :swap(a, b) = @change else return true
  duplicates.is_fair_swap(given.rows, given.crosses, standard, a, b)
    and duplicates.is_fair_swap(before.rows, given.crosses, standard, a, b)
    and duplicates.is_fair_swap(before.rows, before.crosses, standard, a, b)
}

spec fn leads_to(given: Study, explanations: [Explanation], corrected: Study) -> Bool {
  last = explanations.last() else return identical(corrected, given)
  last.choices.size > 0
    and last.before.after(last.choices[0].change) returns _
    and identical(last.before.after(last.choices[0].change), corrected)
    and leads_to(given, explanations[..explanations.size - 1], last.before)
}

spec fn is_allowed(change: Change, given: Study, links: [Link]) -> Bool {
  match change {
    :swap(a, b) => given.is_helped_by_swap(a, b)
    :reparent(plants, substitute) => every child in plants {
      links.has(Link { child, parent: substitute.to })
    }
  }
}
