// Looks for single changes that would repair the crosses that are in conflict.
import parallel
import ./ancestry { Ancestry }
import ./duplicates
import ./evidence { Standard }
import ./fault { Fault }
import ./inheritance { Cross, Plant }
import ./pedigree { Substitute }
import ./revision { Revision }
import ./standing { Standing }
import ./study { Change, Study }
import ./tracing

pub data Proposal {
  change: Change,
  repaired: List<Plant>,       // The plants whose crosses the change would repair.
  conflicts_left: Int,         // In those crosses.
  errors_expected: Int,        // In those crosses.
  conflicts_after: Int,        // In all crosses.
  suspects: List<Plant> = [],  // Samples that would explain these conflicts and more.
}

// Whether the markers give no good reason to prefer `best`. A parent with two different values at
// many markers hides reading errors, so a rival may leave the usual number of those, however few
// `best` leaves.
pub fn Proposal.rivals(self, best: Proposal) -> Bool {
  is_close = @conflicts_left <= best.conflicts_left + 2 + 3 * best.conflicts_left.isqrt()
  @repaired.size == best.repaired.size
    and @repairs_any(best.repaired)
    and (is_close or @conflicts_left <= @errors_expected)
}

pub spec fn Proposal.spares(self, verified: Set<Plant>) -> Bool {
  study.are_unverified(@suspects, verified)
}

pub spec fn all_spare(found: [Proposal], verified: Set<Plant>) -> Bool {
  every proposal in found { proposal.spares(verified) }
}

pub spec fn is_in_conflict(standard: Standard, current: Study, plant: Int) -> Bool {
  0 <= plant < current.crosses.size and standard.is_condemned(current.rows, current.crosses[plant])
}

spec fn is_spoiled(standard: Standard, before: Study, after: Study, plant: Int) -> Bool {
  is_in_conflict(standard, after, plant) and not is_in_conflict(standard, before, plant)
}

spec fn is_repaired(standard: Standard, before: Study, after: Study, plant: Int) -> Bool {
  is_in_conflict(standard, before, plant)
    and plant < after.crosses.size
    and fault.is_repair(
      standard,
      before.rows,
      before.crosses[plant],
      after.rows,
      after.crosses[plant],
    )
}

// Whether the change lowers the total to `conflicts_after`, repairs a cross and spoils none.
pub spec fn is_improvement(
  standard: Standard,
  before: Study,
  change: Change,
  conflicts_after: Int,
) -> Bool {
  opaque
  if not (before.after(change) returns _) { return false }
  after = before.after(change)
  conflicts_after == study.total(after.rows, after.crosses)
    and conflicts_after < study.total(before.rows, before.crosses)
    and (any plant in 0..after.crosses.size { is_repaired(standard, before, after, plant) })
    and (every plant in 0..after.crosses.size { not is_spoiled(standard, before, after, plant) })
}

// Returns none unless the change reduces the total conflicts, repairs a cross and spoils none. A
// verified sample stays where it is.
fn assess(before: Study, standard: Standard, change: Change) -> Proposal? {
  claim if result is not none and change is :swap(a, b) { before.is_helped_by_swap(a, b) }
  claim if result is some(proposal) {
    not before.moves_verified(change) and proposal.suspects.is_empty()
  }

  claim if result is some(proposal) {
    proposal.change == change and is_improvement(standard, before, change, proposal.conflicts_after)
  }

  if before.moves_verified(change) { return none }
  after = before.after(change)
  conflicts_after = after.total_conflicts()
  if conflicts_after >= before.total_conflicts() { return none }

  var repaired = List<Plant>()
  for plant, found in before.evidence {
    invariant every i in 0..plant { not is_spoiled(standard, before, after, i) }
    invariant every i in repaired { is_repaired(standard, before, after, i) }

    if found == after.evidence[plant] { continue }
    if standard.is_in_conflict(found) {
      problem = Fault(before.rows, before.crosses[plant], standard)
      if problem.is_repaired_by(after.rows, after.crosses[plant]) { repaired.push(plant) }
    } else if standard.is_in_conflict(after.evidence[plant]) {
      return none
    }
  }

  if repaired.is_empty() { return none }
  prove is_repaired(standard, before, after, repaired[0])
  conflicts_left = repaired.sum(plant => after.evidence[plant].conflicts)
  errors_expected =
    standard.expected_errors(repaired.sum(plant => after.evidence[plant].most_read()))
  Proposal { change, repaired, conflicts_left, errors_expected, conflicts_after }
}

// The swaps that would repair this plant's cross, whatever they'd do to others.
fn swaps_for(current: Study, standard: Standard, plant: Plant) -> List<(Plant, Plant)> {
  cross = current.crosses[plant]
  problem = Fault(current.rows, cross, standard)
  var swaps = List<(Plant, Plant)>()
  for member in [cross.child] + cross.parents() {
    for other in 0..current.rows.size {
      if problem.is_repaired_by(current.rows, cross.exchanged(member, other)) {
        swaps.push((min(member, other), max(member, other)))
      }
    }
  }

  swaps
}

// Whether a single stray sample would explain the conflicts of all these plants. That's simpler
// than a swap which leaves a sample rejected, since it takes a second mistake to explain that.
fn is_one_stray_enough(current: Study, standard: Standard, plants: [Plant]) -> Bool {
  cross = current.crosses[plants[0]]
  ([cross.child] + cross.parents()).any(member => {
    if not plants.all(plant => current.crosses[plant].involves(member)) { return false }
    stray = standing.of_sample(current, standard, member)
    not stray.is_confirmed and stray.is_accused_by_all(plants)
  })
}

// What a plant's relatives say about the sample that it has before a swap, and the one after it.
data Move { plant: Plant, before: Standing, after: Standing }

fn Move.clears(self) -> Bool { @before.is_accused() and not @after.is_accused() }

// One of the two plants has to end up with a sample that its relatives no longer reject, or a stray
// sample would be swapped with any that happens to suit a few of its offspring.
fn assess_swap(current: Study, standard: Standard, a: Plant, b: Plant) -> Proposal? {
  claim if result is some(found) { found.spares(current.verified) }
  claim if result is not none {
    duplicates.is_fair_swap(current.rows, current.crosses, standard, a, b)
  }

  if duplicates.are_hidden_by_swap(current.rows, current.crosses, standard, a, b) { return none }
  proposal = try assess(current, standard, :swap(a, b))
  swapped = current.after(:swap(a, b))
  moves = [a, b].map(plant => Move {
    plant,
    before: standing.of_sample(current, standard, plant),
    after: standing.of_sample(swapped, standard, plant),
  })

  cleared = moves.filter(move => move.clears()).map(move => move.plant)
  if cleared.is_empty() { return none }

  leaves_one_rejected = moves.any(move => move.after.is_accused())
  involved = proposal.repaired + moves.flat_map(move => move.before.accusers).join([])
  if leaves_one_rejected and is_one_stray_enough(current, standard, involved) { return none }

  // Unless the cleared plant's old sample is shown to suit its new place, it may belong to neither.
  is_complete =
    not leaves_one_rejected and moves.all(move => move.clears() or move.after.is_confirmed)
  Proposal { ..proposal, suspects: if is_complete { [] } else { cleared } }
}

fn swap_proposals(current: Study, standard: Standard) -> List<Proposal> {
  claim all_spare(result, current.verified)

  found = parallel.map(current.in_conflict(standard), plant => swaps_for(current, standard, plant))
  assessed = parallel.map(Set.of(found.flat_map(each => each)).keys(), ((a, b)) => {
    assess_swap(current, standard, a, b)
  })

  assessed.filter_map(proposal => proposal)
}

// A plant has many of its parent's values, so it can pass for that parent among its siblings. If it
// rejects the parent's sample too, and nothing confirms that sample, a stray explains more.
// `replaced` is that sample's standing with only the swaps, if it has a sample.
fn may_offer(plant: Plant, offered: Standing, replaced: read Standing?) -> Bool {
  if offered.is_suspect() { return false }
  parent = replaced else return true
  parent.is_confirmed or not parent.is_accused_by_all([plant])
}

// Whether nothing confirms the parent's sample, and only some of the siblings that reject it are
// repaired. A stray would explain them all, and another plant can fit a few by chance.
fn leaves_in_doubt(replaced: Standing, repaired: [Plant]) -> Bool {
  not replaced.is_confirmed and replaced.accusers.any(siblings => {
    0 < siblings.count(plant => repaired.has(plant)) < siblings.size
  })
}

// Assesses a proposal again, since the suggestions that were made after the search may have changed
// what it repairs, or what the relatives say about its samples.
pub fn reassess(revised: Revision, standard: Standard, proposal: Proposal) -> Proposal? {
  spec now = revised.corrected
  claim if result is not none { not now.moves_verified(proposal.change) }
  claim if result is not none and proposal.change is :swap(a, b) {
    duplicates.is_fair_swap(now.rows, now.crosses, standard, a, b)
  }

  claim if result is some(fresh) and proposal.spares(now.verified) { fresh.spares(now.verified) }

  claim if result is some(fresh) {
    fresh.change == proposal.change
      and is_improvement(standard, now, fresh.change, fresh.conflicts_after)
  }

  current = revised.corrected
  match proposal.change {
    :swap(a, b) => assess_swap(current, standard, a, b)
    :reparent(_, Substitute { from, to, .. }) => {
      replaced: Standing? = if from < current.rows.size {
        standing.of_sample(revised.swaps_only, standard, from)
      } else {
        none
      }

      if not may_offer(to, standing.of_sample(current, standard, to), replaced) { return none }
      fresh = try assess(current, standard, proposal.change)
      var suspects = copy proposal.suspects
      if replaced is some(parent) and leaves_in_doubt(parent, fresh.repaired) {
        suspects.push_unique(from)
      }

      Proposal { ..fresh, suspects }
    }
  }
}

// A correction to the parents that were declared for `plant`.
data Correction { plant: Plant, substitute: Substitute }

fn Correction.applied_to(self, current: Study, child: Plant) -> Cross {
  trial = (@plant, current.parentages[@plant].with_substitute(@substitute))
  tree = tracing.Tree { parentages: current.parentages, sample_count: current.rows.size, trial }
  tree.cross_of(child)
}

// The corrections that would repair the child's cross, whatever they'd do to others.
fn corrections_for(
  current: Study,
  standard: Standard,
  lineage: Ancestry,
  child: Plant,
) -> List<Correction> {
  problem = Fault(current.rows, current.crosses[child], standard)
  var corrections = List<Correction>()
  for plant in tracing.declarations_behind(child, current.parentages, current.rows.size) {
    parentage = current.parentages[plant]
    is_in_line = lineage.line_of(plant)
    for from in Set.of(parentage.parents()) {
      for role in parentage.roles() {
        for to in 0..current.rows.size {
          if is_in_line[to] { continue }
          correction = Correction { plant, substitute: Substitute { from, to, role } }
          cross = correction.applied_to(current, child)
          if problem.is_repaired_by(current.rows, cross) { corrections.push(correction) }
        }
      }
    }
  }

  corrections
}

// A wrong cross often has many offspring, so a substitute is proposed for all the siblings that it
// suits at once. Only if that spoils a cross is it tried for each alone.
fn assess_substitute(
  current: Study,
  standard: Standard,
  plants: [Plant],
  substitute: Substitute,
) -> List<Proposal> {
  claim every proposal in result { proposal.suspects.is_empty() }

  if assess(current, standard, :reparent(plants, substitute)) is some(proposal) {
    return [proposal]
  }

  plants.filter_map(plant => assess(current, standard, :reparent([plant], substitute)))
}

fn Proposal.repairs_any(self, plants: [Plant]) -> Bool { plants.any(plant => @repaired.has(plant)) }

// Where new parents would explain only a part of the conflicts around a suspect sample, one
// mislabeled sample is the simpler explanation. So those proposals are dropped, unless others
// explain the rest. Then the markers allow either, and the proposals name the suspect.
fn weigh_against_suspects(take found: List<Proposal>, standings: [Standing]) -> List<Proposal> {
  claim every verified: Set<Plant> {
    if all_spare(old found, verified) and standing.vouch_for(standings, verified) {
      all_spare(result, verified)
    }
  }

  all = copy found
  for sample, suspect in standings {
    if not suspect.is_suspect() { continue }
    families = suspect.accusers
    if not families.all(family => all.any(proposal => proposal.repairs_any(family))) {
      found.retain(proposal => not families.any(family => proposal.repairs_any(family)))
    }

    for edit proposal in found {
      answered = families.count(family => proposal.repairs_any(family))
      if 0 < answered < families.size { proposal.suspects.push(sample) }
    }
  }

  found
}

fn parent_proposals(revised: Revision, standard: Standard, lineage: Ancestry) -> List<Proposal> {
  claim all_spare(result, revised.corrected.verified)

  current = revised.corrected
  standings = standing.of_samples(current, standard)
  with_swaps_only = standing.of_samples(revised.swaps_only, standard)
  children = current.in_conflict(standard)
  found = parallel.map(children, child => corrections_for(current, standard, lineage, child))
  var suited = Map<(Substitute, List<Plant>), Set<Plant>>()
  for correction in found.flat_map(each => each) {
    Substitute { from, to, .. } = correction.substitute
    if not may_offer(to, standings[to], with_swaps_only.get(from)) { continue }
    parents = current.parentages[correction.plant].parents()
    suited.get_or_insert((correction.substitute, parents), Set()).add(correction.plant)
  }

  assessed = parallel.map(suited.entry_list(), entry => {
    assess_substitute(current, standard, entry.value.keys(), entry.key.0)
  })

  weigh_against_suspects(assessed.flat_map(each => each), standings)
}

// The best come first. They're ranked by the crosses that they repair before the conflicts that
// they leave, since a few conflicts more or less may be reading errors.
pub fn proposals(revised: Revision, standard: Standard, lineage: Ancestry) -> List<Proposal> {
  claim all_spare(result, revised.corrected.verified)

  found = swap_proposals(revised.corrected, standard) + parent_proposals(revised, standard, lineage)
  found.sorted_by(proposal => (-proposal.repaired.size, proposal.conflicts_after))
}
