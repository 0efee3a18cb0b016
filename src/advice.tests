// The rules about what may be suggested, tried on drawn nurseries.
import random
import ./careless { careless_nursery, honest_nursery, marker_count, plant_count }
import ./fault { Fault }
import ./fixtures { advice_of, is_rejected, pedigree_of, study_before, study_of }
import ./inheritance { Cross }
import ./model { Model }
import ./nursery { Nursery }
import ./pedigree { Substitute }

test "true pedigrees never conflict" (seed: u16) {
  expect advice_of(honest_nursery(seed)).given.total_conflicts() == 0
}

test "the model counts the same conflicts, and fewer after each suggested swap" (seed: u16) {
  set_time_limit(120s)
  plants = careless_nursery(seed)
  names = pedigree_of(plants).names
  suggested = advice_of(plants)
  plain = Model(plants.pedigree_file(), plants.marker_file())
  conflicts = plain.conflicts()
  expect suggested.given.total_conflicts() == conflicts
  for at, explanation in suggested.explanations {
    for choice in explanation.choices {
      expect choice.conflicts_after < explanation.conflicts_before
      :swap(a, b) = choice.change else continue
      after = plain.exchanged(names[a], names[b]).conflicts()
      expect after < conflicts
      if at == 0 { expect after == choice.conflicts_after }
    }
  }
}

test "accepting every suggested parent makes no plant its own ancestor" (seed: u16) {
  plants = careless_nursery(seed)
  var ancestors = pedigree_of(plants).parentages.map(parentage => Set.of(parentage.parents()))
  for choice in advice_of(plants).explanations.flat_map(explanation => explanation.choices) {
    :reparent(children, substitute) = choice.change else continue
    for child in children { ancestors[child].add(substitute.to) }
  }

  for between in 0..plant_count {
    above = copy ancestors[between]
    for edit known in ancestors {
      if known.has(between) { known.add_all(above) }
    }
  }

  for plant, known in ancestors { expect not known.has(plant) }
}

// Each choice is judged on the study that the explanations above it leave.
fn expect_sound_choices(seed: u16) {
  suggested = advice_of(careless_nursery(seed))
  for at, explanation in suggested.explanations {
    current = study_before(suggested, at)
    standings = standing.of_samples(current, Standard {})
    for choice in explanation.choices {
      match choice.change {
        :swap(a, b) => {
          after = standing.of_samples(current.after(choice.change), Standard {})
          expect not after[a].is_accused() or not after[b].is_accused()
          expect choice.possible_strays.is_empty() == [a, b].all(plant => {
            not after[plant].is_accused()
              and (standings[plant].is_accused() or after[plant].is_confirmed)
          })
        }
        :reparent(children, substitute) => {
          expect substitute.to < current.rows.size and not standings[substitute.to].is_suspect()
          parents = current.parentages[children[0]].parents()
          expect parents.has(substitute.from)
          expect children.all(child => current.parentages[child].parents() == parents)
        }
      }
    }
  }
}

test "each choice keeps the rules about samples and parents" (seed: u16) {
  expect_sound_choices(seed)
}

test "a choice keeps the rules even if a suggestion above it has changed what the relatives say" {
  expect_sound_choices(each(1166, 1819, 11651, 14049))
}

test "the careless nurseries get both swaps and new parents" {
  var changes = List<Change>()
  for seed in 0..40 {
    explanations = advice_of(careless_nursery(u16(seed))).explanations
    changes.extend(explanations.map(explanation => explanation.choices[0].change))
  }

  swaps = changes.count(change => change is :swap(_, _))
  expect swaps >= 5 and changes.size - swaps >= 5
}

// Two families, in which the first `count` plants have each other's samples, as when two trays are
// mixed up.
fn with_mixed_trays(seed: u16, size: Size, count: Size) -> Nursery {
  var plants = Nursery(seed)
  plants.founders("A B C D")
  for n in 0..size {
    plants.cross("X{n}", "A", "B")
    plants.cross("Y{n}", "C", "D")
    if n < count { plants.exchange("X{n}", "Y{n}") }
  }

  plants
}

// A search takes time for each pair of samples, so one for each swap would take minutes for a tray.
fn conflicts_after_one_search(plants: Nursery) -> Int {
  given = study_of(plants)
  var suggested = Advice {
    standard: Standard {},
    lineage: pedigree_of(plants).ancestry,
    given,
    revised: Revision(given),
    explanations: [],
  }

  suggested.search_once()
  suggested.revised.corrected.total_conflicts()
}

test "one search sorts out two trays that were mixed up" {
  expect conflicts_after_one_search(with_mixed_trays(1, 12, 8)) == 0
}

test "one search finds any number of swaps between plants that have no offspring" (seed: u16) {
  var rng = random.stream(seed, 4), plants = Nursery(seed), names = List<Text>()
  for family in 0..3 {
    plants.founders("A{family} B{family}")
    siblings = List.filled_by(6, n => "P{family}_{n}")
    plants.cross(siblings.join(" "), "A{family}", "B{family}")
    names.extend(siblings)
  }

  // Exchanges among all three families would make rings, whose swaps do depend on each other.
  for n in 0..6 {
    if rng.chance(0.6) { plants.exchange(names[n], names[n + 6 * rng.between(1, 2)]) }
  }

  expect conflicts_after_one_search(plants) == 0
}

// Selfed lines from P0 x P1, on so few markers that sisters and other varieties often fit by
// chance. P0's sample is a stray, and an exchange may hide a relative's word for P1.
fn with_stray_parent(seed: u16) -> Nursery {
  var rng = random.stream(seed, 7), plants = Nursery(seed, marker_count, allele_count: 2)
  plants.inbred_founders("P0 P1 P2 P3 P4 P5 Stranger")
  plants.cross(List.filled_by(Size(2 + rng.below(5)), n => "L{n}").join(" "), "P0", "P1", 6)
  if rng.chance(0.5) {
    plants.cross("Kid", "P1", "P2")
    plants.cross("Other", "P3", "P4")
    if rng.chance(0.5) { plants.exchange("Kid", "Other") }
  }

  plants.put_only_sample_in("P0", "Stranger")
  plants
}

// Whether the cross is in conflict, and the parent's mate isn't alone at fault.
fn rejects(current: Study, cross: Cross, parent: Plant) -> Bool {
  found = current.evidence[cross.child]
  (first, second) = (Standard {}.rejects(found.first), Standard {}.rejects(found.second))
  is_rejected(current, cross)
    and ((cross.first.has(parent) and (first or not second))
      or (cross.second.has(parent) and (second or not first)))
}

// `swaps_only` has the swaps above the choice, and `current` has the new parents too.
fn expect_fair_replacement(swaps_only: Study, current: Study, choice: Choice) {
  :reparent(_, Substitute { from, to, .. }) = choice.change else return
  parent = standing.of_samples(swaps_only, Standard {}).get(from) else return
  if parent.is_confirmed { return }
  rejecting = swaps_only.crosses.filter(cross => rejects(swaps_only, cross, from))
  expect not rejecting.any(cross => cross.child == to)

  after = current.after(choice.change)
  for _, siblings in rejecting.group_by(cross => standing.family_of(cross)) {
    repaired = siblings.count(cross => {
      (before, now) = (current.crosses[cross.child], after.crosses[cross.child])
      is_rejected(current, before)
        and Fault(current.rows, before, Standard {}).is_repaired_by(after.rows, now)
    })

    if 0 < repaired < siblings.size { expect choice.possible_strays.has(from) }
  }
}

fn expect_fair_replacements(plants: Nursery) {
  suggested = advice_of(plants)
  for at, explanation in suggested.explanations {
    current = study_before(suggested, at)
    swaps_only = Study(current.rows, suggested.given.parentages)
    for choice in explanation.choices { expect_fair_replacement(swaps_only, current, choice) }
  }
}

test "an unconfirmed parent gives way to no offspring that rejects it, and stays in doubt" (
  seed: u16,
) {
  expect_fair_replacements(with_stray_parent(seed))
  expect_fair_replacements(careless_nursery(seed))
}

test "an offspring that rejects a parent doesn't replace it, even after getting a new parent" {
  expect_fair_replacements(with_stray_parent(each(143, 173, 260, 433)))
}
