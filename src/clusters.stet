// Groups the conflicts that no suggestion removes, by the sample or the family that they surround.
import ./evidence { Evidence, Standard }
import ./inheritance { Cross, Plant }
import ./standing { Family, Standing }
import ./study { Study }

// `plants` are those whose crosses are in conflict, here and below.
pub data SampleCluster { sample: Plant, plants: List<Plant> }

pub data FamilyCluster {
  plants: List<Plant>,
  ruled_out: List<Plant>,  // The parents that don't fit, whatever the other parent is.
  doubtful: List<Plant>,   // The samples that could be to blame, and that no relative confirms.
  are_both_sides_ruled_out: Bool,
  is_whole_family: Bool,
}

pub type Cluster = sample(SampleCluster) | family(FamilyCluster)

// Takes the crosses that the suspect samples account for out of `open`.
fn around_samples(standings: [Standing], edit open: Set<Plant>) -> List<Cluster> {
  var suspects = List<Plant>(), clusters = List<Cluster>()
  for sample, each in standings {
    if each.is_suspect() { suspects.push(sample) }
  }

  // The most accused goes first, since it also casts suspicion on its relatives.
  for sample in suspects.sorted_by(sample => -standings[sample].accusers.size) {
    families = standings[sample].accusers.map(family => family.filter(plant => open.has(plant)))
    if families.count(family => not family.is_empty()) < 2 { continue }
    plants = families.flat_map(family => family).sorted()
    open = open.difference(Set.of(plants))
    clusters.push(:sample(SampleCluster { sample, plants }))
  }

  clusters
}

fn ruled_out(standard: Standard, cross: Cross, found: Evidence) -> List<Plant> {
  var parents = Set<Plant>()
  if standard.rejects(found.first) { parents.extend(cross.first) }
  if standard.rejects(found.second) { parents.extend(cross.second) }
  parents.keys().sorted()
}

// This asks less than a verdict does, since a family with one known parent is never consistent.
fn passes(standard: Standard, found: Evidence) -> Bool {
  found.most_read() >= standard.min_markers and not standard.is_in_conflict(found)
}

// `plants` are siblings that rule out the same parents.
fn in_family(
  current: Study,
  standard: Standard,
  standings: [Standing],
  plants: [Plant],
) -> Cluster {
  cross = current.crosses[plants[0]]
  found = current.evidence[plants[0]]
  excluded = ruled_out(standard, cross, found)
  parents = if excluded.is_empty() { cross.parents() } else { excluded }

  // If a whole family fails, it's unlikely that each of its samples is mislabeled.
  family = standing.family_of(cross)
  is_whole_family = plants.size >= 2 and not current.crosses.any(other => {
    standing.family_of(other) == family and passes(standard, current.evidence[other.child])
  })

  accused: List<Plant> = if is_whole_family { parents } else { plants + parents }
  Cluster.family(FamilyCluster {
    plants,
    ruled_out: excluded,
    doubtful: accused.filter(plant => not standings[plant].is_confirmed),
    are_both_sides_ruled_out: cross.first != cross.second
      and standard.rejects(found.first)
      and standard.rejects(found.second),
    is_whole_family,
  })
}

// Each cross that's in conflict is in exactly one cluster.
pub fn of_conflicts(current: Study, standard: Standard) -> List<Cluster> {
  standings = standing.of_samples(current, standard)
  var open = Set.of(current.in_conflict(standard))
  clusters = around_samples(standings, edit open)

  var siblings = Map<(Family, List<Plant>), List<Plant>>()
  for plant in open {
    cross = current.crosses[plant]
    key = (standing.family_of(cross), ruled_out(standard, cross, current.evidence[plant]))
    siblings.get_or_insert(key, []).push(plant)
  }

  clusters + siblings.map((_, plants) => in_family(current, standard, standings, plants))
}
