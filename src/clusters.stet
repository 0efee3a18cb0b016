// Groups the conflicts that no suggestion removes, by the sample or the family that they surround.
import ./duplicates { Duplicate }
import ./evidence { Evidence }
import ./inheritance { Cross, Plant }
import ./revision { Revision }
import ./standards { Standard }
import ./standing { Family, Standing }
import ./study { Study }

// `plants` are those whose crosses are in conflict, here and below.
pub data SampleCluster {
  plants: List<Plant>,
  samples: List<Plant>,           // Any one of these would explain all the conflicts.
  misdeclared: List<Plant> = [],  // So would a wrong parent in the cross that these come from.
  duplicates: List<Duplicate> = [],
}

pub data FamilyCluster {
  plants: List<Plant>,
  ruled_out: List<Plant>,  // The parents that don't fit, whatever the other parent is.
  doubtful: List<Plant>,   // The samples that could be to blame, and that no relative confirms.
  duplicates: List<Duplicate>,
  are_both_sides_ruled_out: Bool,
  is_whole_family: Bool,
}

pub type Cluster = sample(SampleCluster) | family(FamilyCluster)

pub spec fn Cluster.spares(self, verified: Set<Plant>) -> Bool {
  match self {
    :sample(around) => study.are_unverified(around.samples, verified)
    :family(within) => study.are_unverified(within.doubtful, verified)
  }
}

// Takes the crosses that the suspect samples account for out of `open`.
fn around_samples(standings: [Standing], edit open: Set<Plant>) -> List<SampleCluster> {
  claim every cluster in result {
    every sample in cluster.samples {
      sample < standings.size and not standings[sample].is_verified
    }
  }

  var suspects = List<Plant>(), clusters = List<SampleCluster>()
  for sample, each in standings {
    if each.is_suspect() { suspects.push(sample) }
  }

  // The most accused goes first, since it also casts suspicion on its relatives.
  for sample in suspects.sorted_by(sample => -standings[sample].accusers.size) {
    families = standings[sample].accusers.map(family => family.filter(plant => open.has(plant)))
    if families.count(family => not family.is_empty()) < 2 { continue }
    plants = families.flat_map(family => family).sorted()
    open = open.difference(Set.of(plants))
    samples = possible_strays(standings, standings[sample], plants)
    clusters.push(SampleCluster { plants, samples })
  }

  clusters
}

// The samples that would explain these plants' conflicts as well as the suspect does. A selfed line
// can confirm a stray by chance, so that doesn't excuse one that even more families reject.
fn possible_strays(standings: [Standing], suspect: Standing, plants: [Plant]) -> List<Plant> {
  claim every sample in result {
    sample < standings.size and not standings[sample].is_verified
  }

  var samples = List<Plant>()
  for sample, each in standings {
    if each.is_verified { continue }
    is_doubtful = not each.is_confirmed or each.accusers.size > suspect.accusers.size
    if is_doubtful and each.is_accused_by_all(plants) { samples.push(sample) }
  }

  samples
}

// The plants whose declared parents could be to blame for the child's conflicts, with their
// families, nearest first. An ancestor has to be behind each side that's ruled out.
fn doubtful_declarations(
  current: Study,
  standard: Standard,
  child: Plant,
) -> List<(Plant, Family)> {
  (cross, found) = (current.crosses[child], current.evidence[child])
  tree = current.tree()
  tree.declarations_behind(child)
    .map(plant => (plant, standing.family_of(tree.cross_of(plant))))
    .filter(((_, family)) => {
      ancestors = Set.of(family.0 + family.1)
      is_behind_first = not standard.rejects(found.first) or Set.of(cross.first).has_all(ancestors)
      is_behind_second =
        not standard.rejects(found.second) or Set.of(cross.second).has_all(ancestors)
      family == standing.family_of(cross) or (is_behind_first and is_behind_second)
    })
}

// A wrong parent spoils several families if the plant that it was declared for has no sample.
// Returns the plants of the nearest cross that all these conflicts go back to, if there is one.
fn common_cross(current: Study, standard: Standard, plants: [Plant]) -> List<Plant> {
  behind = plants.map(plant => doubtful_declarations(current, standard, plant))
  for (_, family) in behind[0] {
    members = behind.filter_map(each => each.first_where(((_, other)) => other == family)?.0)
    if members.size == plants.size { return Set.of(members).keys() }
  }

  []
}

fn ruled_out(standard: Standard, cross: Cross, found: Evidence) -> List<Plant> {
  var parents = Set<Plant>()
  if standard.rejects(found.first) { parents.extend(cross.first) }
  if standard.rejects(found.second) { parents.extend(cross.second) }
  parents.keys().sorted()
}

// This asks less than a verdict does, since a family with one known parent is never consistent.
fn passes(standard: Standard, found: Evidence) -> Bool {
  found.most_read() >= standard.min_markers and not standard.is_in_conflict(found)
}

// `plants` are siblings that rule out the same parents.
fn in_family(
  revised: Revision,
  standard: Standard,
  is_confirmed: [Bool],
  plants: [Plant],
) -> Cluster {
  proved require every plant in 0..is_confirmed.size {
    if revised.corrected.verified.has(plant) { is_confirmed[plant] }
  }

  claim result.spares(revised.corrected.verified)

  current = revised.corrected
  cross = current.crosses[plants[0]]
  found = current.evidence[plants[0]]
  excluded = ruled_out(standard, cross, found)
  blamed = if excluded.is_empty() { cross.parents() } else { excluded }

  // If a whole family fails, it's unlikely that each of its samples is mislabeled.
  family = standing.family_of(cross)
  is_whole_family = plants.size >= 2 and not current.crosses.any(other => {
    standing.family_of(other) == family and passes(standard, current.evidence[other.child])
  })

  accused: List<Plant> = if is_whole_family { copy blamed } else { plants + blamed }
  copies = standing.possible_copies(revised, standard, blamed)
  doubtful = accused.filter(plant => not is_confirmed[plant] or copies.has(plant))
  Cluster.family(FamilyCluster {
    plants,
    ruled_out: excluded,
    doubtful,
    duplicates: duplicates.among(current.rows, standard, doubtful, plants, blamed),
    are_both_sides_ruled_out: cross.first != cross.second
      and standard.rejects(found.first)
      and standard.rejects(found.second),
    is_whole_family,
  })
}

// Each cross that's in conflict is in exactly one cluster.
pub fn of_conflicts(revised: Revision, standard: Standard) -> List<Cluster> {
  claim every cluster in result { cluster.spares(revised.corrected.verified) }

  current = revised.corrected
  standings = standing.of_samples(current, standard)
  var open = Set.of(current.in_conflict(standard))
  clusters = around_samples(standings, edit open).map(cluster => {
    Cluster.sample(SampleCluster {
      ..cluster,
      misdeclared: common_cross(current, standard, cluster.plants),
      duplicates: duplicates.among(current.rows, standard, cluster.samples, cluster.plants, []),
    })
  })

  var siblings = Map<(Family, List<Plant>), List<Plant>>()
  for plant in open {
    cross = current.crosses[plant]
    key = (standing.family_of(cross), ruled_out(standard, cross, current.evidence[plant]))
    siblings.get_or_insert(key, []).push(plant)
  }

  // A new parent was chosen because it fits, so its fit can't also confirm a sample.
  with_swaps_only = standing.of_samples(revised.swaps_only, standard)
  is_confirmed = List.filled_by(standings.size, sample => {
    standings[sample].is_confirmed and with_swaps_only[sample].is_confirmed
  })

  clusters + siblings.map((_, plants) => in_family(revised, standard, is_confirmed, plants))
}
