// What a plant's relatives say about its sample. A wrong parent spoils one family, but a mislabeled
// sample spoils the plant's own cross and every family that it's a parent of.
import parallel
import ./duplicates
import ./evidence { Evidence, Tally }
import ./inheritance { Cross, Plant, Side }
import ./revision { Revision }
import ./showing
import ./standards { Standard }
import ./study { Study }

// Full siblings have the same Family, whichever parent was declared first.
pub type Family = (Side, Side)

pub fn family_of(cross: Cross) -> Family {
  if cross.first < cross.second { (cross.first, cross.second) } else { (cross.second, cross.first) }
}

type Stance = accuses | supports | neutral

fn child_stance(standard: Standard, found: Evidence) -> Stance {
  if standard.is_in_conflict(found) { return :accuses }
  is_accepted = [found.both, found.first, found.second].any(tally => standard.accepts(tally))
  if is_accepted { :supports } else { :neutral }
}

// `own` is the tally of the parent's side, and `other` that of its mate's.
fn parent_stance(
  standard: Standard,
  found: Evidence,
  side: Side,
  own: Tally,
  other: Tally,
) -> Stance {
  if standard.is_in_conflict(found) {
    is_mate_at_fault = standard.rejects(other) and not standard.rejects(own)
    return if is_mate_at_fault { :neutral } else { :accuses }
  }

  // On a side with several plants, the others may have given all the values.
  is_accepted = standard.accepts(found.both) or standard.accepts(own)
  if is_accepted and side.size == 1 { :supports } else { :neutral }
}

// Whether the child's cross, which fits, could have told this plant's sample from a stray.
fn may_confirm(current: Study, standard: Standard, child: Plant, plant: Plant) -> Bool {
  // A sample always agrees with a copy of itself.
  if plant != child and duplicates.are_alike(current.rows[plant], current.rows[child], standard) {
    return false
  }

  // A selfed line can get both of its values from either side, so one side can hide the other.
  cross = current.crosses[child]
  if not cross.is_selfed { return true }
  if cross.first.is_empty() or cross.second.is_empty() { return false }
  plant == child
    or cross.first == cross.second
    or showing.is_parent_shown(standard, current.rows, cross, current.evidence[child], plant)
}

// What the child's cross says about the plant's sample, in each place that the plant has in it.
fn stances(current: Study, standard: Standard, child: Plant, plant: Plant) -> List<Stance> {
  (cross, found) = (current.crosses[child], current.evidence[child])
  var all = List<Stance>()
  if plant == child { all.push(child_stance(standard, found)) }
  if cross.first.has(plant) {
    all.push(parent_stance(standard, found, cross.first, found.first, found.second))
  }

  if cross.second.has(plant) {
    all.push(parent_stance(standard, found, cross.second, found.second, found.first))
  }

  if all.has(:supports) and not may_confirm(current, standard, child, plant) {
    all.retain(stance => stance is not :supports)
  }

  all
}

// What the crosses of one family say about one sample.
data Votes { accusers: Set<Plant> = Set(), supporters: Set<Plant> = Set() }

fn Votes.add(edit self, child: Plant, stance: Stance) {
  match stance {
    :accuses => { @accusers.add(child) }
    :supports => { @supporters.add(child) }
    :neutral => {}
  }
}

// A stray sample can fit many of a family by chance, if they're selfed, so a quarter of the votes
// are enough. But a lone accuser is more likely to be at fault itself.
fn Votes.is_against(self) -> Bool {
  if @supporters.is_empty() { return not @accusers.is_empty() }
  @accusers.size >= 2 and 3 * @accusers.size >= @supporters.size
}

fn Votes.is_for(self) -> Bool { not @supporters.is_empty() and not @is_against() }

// `accusers` has a list for each family that's against the sample, of the plants in it whose
// crosses are in conflict. A verified sample is confirmed, whatever they say.
pub data Standing {
  accusers: List<List<Plant>>,
  is_confirmed: Bool,
  is_confirmed_by_offspring: Bool = false,
  is_verified: Bool = false,
}

pub fn Standing.is_accused(self) -> Bool { not @accusers.is_empty() }

pub fn Standing.is_accused_by_all(self, plants: [Plant]) -> Bool {
  plants.all(plant => @accusers.any(family => family.has(plant)))
}

pub fn Standing.is_suspect(self) -> Bool { @accusers.size >= 2 and not @is_confirmed }

// `children` are the plants whose crosses this plant is in.
fn standing_in(current: Study, standard: Standard, plant: Plant, children: [Plant]) -> Standing {
  claim if current.verified.has(plant) { result.is_verified and result.is_confirmed }

  var families = Map<Family, Votes>()
  for child in children {
    edit votes = families.get_or_insert(family_of(current.crosses[child]), Votes {})
    for stance in stances(current, standard, child, plant) { votes.add(child, stance) }
  }

  own = family_of(current.crosses[plant])
  is_verified = current.verified.has(plant)
  against = families.values().filter(votes => votes.is_against())
  Standing {
    accusers: against.map(votes => votes.accusers.keys()),
    is_confirmed: is_verified or families.any((_, votes) => votes.is_for()),
    is_confirmed_by_offspring: families.any((family, votes) => family != own and votes.is_for()),
    is_verified,
  }
}

// A standing compares calls, so a caller that's trying out a change should ask for just those that
// it needs.
pub fn of_sample(current: Study, standard: Standard, plant: Plant) -> Standing {
  claim if current.verified.has(plant) { result.is_verified and result.is_confirmed }

  var children = List<Plant>()
  for child, cross in current.crosses {
    if cross.involves(plant) { children.push(child) }
  }

  standing_in(current, standard, plant, children)
}

// Whether the standing of each plant in `verified` says so, and is confirmed.
pub spec fn vouch_for(standings: [Standing], verified: Set<Plant>) -> Bool {
  every plant in 0..standings.size {
    if verified.has(plant) {
      standings[plant].is_verified and standings[plant].is_confirmed
    }
  }
}

// Returns the standing of each sampled plant.
pub fn of_samples(current: Study, standard: Standard) -> List<Standing> {
  claim vouch_for(result, current.verified)

  var children = List.filled(current.rows.size, List<Plant>())
  for child, cross in current.crosses {
    for plant in [child] + cross.parents() { children[plant].push(child) }
  }

  parallel.map(
    current.crosses,
    cross => standing_in(current, standard, cross.child, children[cross.child]),
  )
}

// The parents whose samples may be duplicates. A plant's own parents can't tell its sample from a
// sibling's, so only its offspring or a new sample can clear it.
pub fn possible_copies(revised: Revision, standard: Standard, parents: [Plant]) -> List<Plant> {
  claim study.are_unverified(result, revised.corrected.verified)
  claim every parent in result { parents.has(parent) }

  swaps_only = revised.swaps_only
  parents.filter(parent => {
    if parent >= swaps_only.rows.size { return false }
    own = of_sample(swaps_only, standard, parent)
    not own.is_verified
      and not own.is_confirmed_by_offspring
      and not duplicates.of(swaps_only.rows, parent, standard).is_empty()
  })
}
