// The rules for proposing another plant in place of a declared parent.
import parallel
import ./ancestry { Ancestry }
import ./fault { Fault }
import ./inheritance { Cross, Plant }
import ./pedigree { Substitute }
import ./proposals { Proposal }
import ./revision { Revision }
import ./standards { Standard }
import ./standing { Standing }
import ./study { Study }

// A correction to the parents that were declared for `plant`.
data Correction { plant: Plant, substitute: Substitute }

fn Correction.applied_to(self, current: Study, child: Plant) -> Cross {
  trial = (@plant, current.parentages[@plant].with_substitute(@substitute))
  current.tree(trial).cross_of(child)
}

// The corrections that would repair the child's cross, whatever they'd do to others.
fn corrections_for(
  current: Study,
  standard: Standard,
  lineage: Ancestry,
  child: Plant,
) -> List<Correction> {
  problem = Fault(current.rows, current.crosses[child], standard)
  var corrections = List<Correction>()
  for plant in current.tree().declarations_behind(child) {
    parentage = current.parentages[plant]
    is_in_line = lineage.line_of(plant)
    for from in Set.of(parentage.parents()) {
      for role in parentage.roles() {
        for to in 0..current.rows.size {
          if is_in_line[to] { continue }
          correction = Correction { plant, substitute: Substitute { from, to, role } }
          cross = correction.applied_to(current, child)
          if problem.is_repaired_by(current.rows, cross) { corrections.push(correction) }
        }
      }
    }
  }

  corrections
}

// A plant has many of its parent's values, so it can pass for that parent among its siblings. If it
// rejects the parent's sample too, and nothing confirms that sample, a stray explains more.
// `replaced` is that sample's standing with only the swaps, if it has a sample.
fn may_offer(plant: Plant, offered: Standing, replaced: read Standing?) -> Bool {
  if offered.is_suspect() { return false }
  parent = replaced else return true
  parent.is_confirmed or not parent.is_accused_by_all([plant])
}

// A wrong cross often has many offspring, so a substitute is proposed for all the siblings that it
// suits at once. Only if that spoils a cross is it tried for each alone.
fn assess_substitute(
  current: Study,
  standard: Standard,
  plants: [Plant],
  substitute: Substitute,
) -> List<Proposal> {
  if proposals.assess(current, standard, :reparent(plants, substitute)) is some(proposal) {
    return [proposal]
  }

  plants.filter_map(plant => proposals.assess(current, standard, :reparent([plant], substitute)))
}

// Where new parents would explain only a part of the conflicts around a suspect sample, one
// mislabeled sample is the simpler explanation. So those proposals are dropped, unless others
// explain the rest.
fn weigh_against_suspects(found: [Proposal], standings: [Standing]) -> List<Proposal> {
  unexplained = standings.filter(sample => {
    sample.is_suspect()
      and not sample.accusers.all(family => found.any(proposal => proposal.repairs_any(family)))
  })

  found.filter(proposal => {
    not unexplained.any(suspect => suspect.accusers.any(family => proposal.repairs_any(family)))
  })
}

// The new parents that may be proposed for the crosses in conflict. `standings` are those of the
// corrected study.
pub fn all(
  revised: Revision,
  standard: Standard,
  standings: [Standing],
  lineage: Ancestry,
) -> List<Proposal> {
  current = revised.corrected
  with_swaps_only = standing.of_samples(revised.swaps_only, standard)
  children = current.in_conflict(standard)
  found = parallel.map(children, child => corrections_for(current, standard, lineage, child))
  var suited = Map<(Substitute, List<Plant>), Set<Plant>>()
  for correction in found.flat_map(each => each) {
    Substitute { from, to, .. } = correction.substitute
    if not may_offer(to, standings[to], with_swaps_only.get(from)) { continue }
    parents = current.parentages[correction.plant].parents()
    suited.get_or_insert((correction.substitute, parents), Set()).add(correction.plant)
  }

  assessed = parallel.map(suited.entry_list(), entry => {
    assess_substitute(current, standard, entry.value.keys(), entry.key.0)
  })

  weigh_against_suspects(assessed.flat_map(each => each), standings)
}

// `standing` is that of the replaced `parent` with only the swaps, if it has a sample.
pub data Replacement { proposal: Proposal, parent: Plant, standing: Standing? }

// Assesses one substitute, on just the two standings that it needs.
pub fn assess(
  revised: Revision,
  standard: Standard,
  plants: [Plant],
  substitute: Substitute,
) -> Replacement? {
  claim if result is some(Replacement { proposal, .. }) {
    proposal.change == :reparent(plants, substitute)
      and proposals.is_improvement(
        standard, revised.corrected, proposal.change, proposal.conflicts_after,
      )
  }

  claim if result is some(Replacement { parent, standing: some(own), .. }) {
    if revised.corrected.verified.has(parent) { own.is_confirmed }
  }

  Substitute { from, to, .. } = substitute
  replaced: Standing? = if from < revised.swaps_only.rows.size {
    standing.of_sample(revised.swaps_only, standard, from)
  } else {
    none
  }

  offered = standing.of_sample(revised.corrected, standard, to)
  if not may_offer(to, offered, replaced) { return none }
  proposal = try proposals.assess(revised.corrected, standard, :reparent(plants, substitute))
  Replacement { proposal, parent: from, standing: replaced }
}
