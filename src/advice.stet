// The changes that are suggested to the office. Only this module can add one, so the rules about
// what may be suggested are kept here.
import ./evidence { Standard }
import ./inheritance { Plant }
import ./search { Proposal }
import ./study { Change, Study }

pub data Choice { change: Change, conflicts_after: Int }

// The first choice fits best, and takes `plants` out of conflict. The markers don't rule out the
// others, which repair as many crosses.
pub data Explanation { plants: List<Plant>, conflicts_before: Int, choices: List<Choice> }

pub type Advice {
  standard: Standard,
  pub readonly given: Study,
  pub readonly corrected: Study,  // The study after the first choice of each explanation.
  pub readonly explanations: List<Explanation>,
}

// Nobody has to accept the earlier suggestions, so a swap also has to help without them.
fn Advice.may_suggest(self, change: Change) -> Bool {
  match change {
    :swap(_, _) => @given.after(change).total_conflicts() < @given.total_conflicts()
  }
}

// Returns none if the proposal may not be suggested, or if suggestions that were made since the
// search have changed what it repairs.
fn Advice.choice_for(self, proposal: Proposal) -> Choice? {
  fresh = try search.assess(@corrected, @standard, proposal.change)
  if fresh.repaired != proposal.repaired or not @may_suggest(proposal.change) { return none }
  Choice { change: proposal.change, conflicts_after: fresh.conflicts_after }
}

fn is_rival(best: Proposal, other: Proposal) -> Bool {
  other.repaired.size == best.repaired.size
    and other.repaired.any(plant => best.repaired.has(plant))
}

// Suggests `best` if it still holds, along with its rivals among the `lesser` proposals.
fn Advice.consider(edit self, best: Proposal, lesser: [Proposal]) {
  if not best.repaired.all(plant => @standard.is_in_conflict(@corrected.evidence[plant])) { return }
  first = @choice_for(best) else return
  var choices: List<Choice> = [first]
  for other in lesser {
    if is_rival(best, other) and @choice_for(other) is some(choice) { choices.push(choice) }
  }

  after = @corrected.after(best.change)
  plants = @corrected.in_conflict(@standard)
    .filter(plant => not @standard.is_in_conflict(after.evidence[plant]))
  @explanations.push(Explanation {
    plants,
    conflicts_before: @corrected.total_conflicts(),
    choices,
  })

  @corrected = after
}

// One mistake can hide another in the same cross, so this searches until it finds nothing new.
pub fn advise(take given: Study, standard: Standard) -> Advice {
  var advice = Advice { standard, given, corrected: given, explanations: [] }
  loop {
    count = advice.explanations.size
    proposals = search.proposals(advice.corrected, standard)
    for rank, proposal in proposals { advice.consider(proposal, proposals[rank + 1..]) }
    if advice.explanations.size == count { return advice }
  }
}
