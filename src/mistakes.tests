// A known mistake is planted in a generated nursery. The findings may leave a doubt, but mustn't
// send the office after the wrong thing.
import random
import ./findings { Finding }
import ./fixtures { findings_on, pedigree_of }
import ./nursery { Nursery }

fn doubts(plants: Nursery, finding: Finding, name: Str) -> Bool {
  names = pedigree_of(plants).names
  finding.doubtful.any(plant => names[plant] == name)
}

type Mate = sampled | unsampled | unknown

test "a stray is doubted if a sibling fits, whatever is known of the second parent" (
  seed: u16,
  mate: Mate,
) {
  var rng = random.stream(seed, 0), plants = Nursery(seed)
  selfings: Size = if rng.chance(0.5) { 0 } else { 1 }
  siblings = List.filled_by(Size(1 + rng.below(8)), n => "T{n}").join(" ")
  strays = List.filled_by(Size(1 + rng.below(3)), n => "Z{n}").join(" ")
  plants.founders("A B C {strays}")
  plants.cross(siblings, "A", "B", selfings)
  plants.cross("Witness", "A", "C")
  plants.declare("{siblings} {strays}", "A", if mate is :unknown { "" } else { "B" }, selfings)
  if mate is not :sampled { plants.withhold("B") }
  for name in strays.words() { plants.set_calls(name, 0, 20, "X/Y") }

  found = findings_on(plants)
  for name in strays.words() { expect found.any(finding => doubts(plants, finding, name)) }
}

// Three founders, and then families of one or two. The first has no sample, and some others have
// none. Later families mostly descend from it, so that one mistake shows in several of them.
fn breeding_program(seed: u16) -> Nursery {
  var rng = random.stream(seed, 1), plants = Nursery(seed)
  var names: List<Text> = ["A", "B", "C", "Hybrid"]
  plants.founders("A B C Stranger")
  plants.cross("Hybrid", "A", "B")
  for family in 0..4 {
    (first, second) = (names[3 + rng.below(names.size - 3)], names[rng.below(names.size)])
    siblings = List.filled_by(Size(1 + rng.below(2)), n => "P{family}_{n}")
    plants.cross(siblings.join(" "), first, second, selfings: if rng.chance(0.3) { 5 } else { 0 })
    if rng.chance(0.2) { plants.withhold(siblings[0]) }
    names.extend(siblings)
  }

  plants.withhold("Hybrid")
  plants
}

fn blaming_a_sample(plants: Nursery) -> List<Finding> {
  findings_on(plants).filter(finding => finding.cause is :mislabeled_sample)
}

fn expect_stray_is_blamed(seed: u16, stray: Str) {
  var plants = breeding_program(seed)
  plants.set_sample(stray, [("X/Y", 100)])
  plants.withhold("Stranger")
  for finding in blaming_a_sample(plants) { expect doubts(plants, finding, stray) }
}

fn expect_no_sample_is_blamed(seed: u16) {
  var plants = breeding_program(seed)
  plants.declare("Hybrid", "A", "Stranger")
  plants.withhold("B")
  expect blaming_a_sample(plants).is_empty()
}

test "a stray is among the samples that are blamed for its conflicts" (seed: u16) {
  expect_stray_is_blamed(seed, each("A", "B", "C"))
}

test "no sample is blamed for the conflicts that one wrong parent spreads" (seed: u16) {
  expect_no_sample_is_blamed(seed)
}

test "no good sample is blamed, even if an exchange would repair a part of the conflicts" {
  expect_stray_is_blamed(256, "A")
  expect_no_sample_is_blamed(each(8501, 47149))
}

test "a stray is blamed even if a selfed line happens to confirm it" {
  expect_stray_is_blamed(12020, "B")
}

test "a stray parent of one family isn't put down to a wrong parent" (seed: u16) {
  var rng = random.stream(seed, 2), plants = Nursery(seed)
  siblings = List.filled_by(Size(2 + rng.below(5)), n => "K{n}").join(" ")
  plants.founders("A B")
  plants.cross("Line", "A", "A", selfings: Size(rng.below(10)))
  plants.cross(siblings, "Line", "B")
  plants.declare("Line", "", "")
  plants.withhold("A")
  plants.set_sample("Line", [("X/Y", 100)])
  expect findings_on(plants).all(finding => finding.cause is :undecided)
}

fn notes_match(found: [Finding], name: Str, other: Str) -> Bool {
  note = "The sample of {name} matches {other}, and may be a duplicate."
  found.any(finding => finding.details.has(note))
}

// A and B, which are inbred half of the time.
fn two_parents(seed: u16) -> Nursery {
  var rng = random.stream(seed, 3), plants = Nursery(seed)
  if rng.chance(0.5) { plants.founders("A B") } else { plants.inbred_founders("A B") }
  plants
}

test "a parent's tube that was filled from its mate is named, and no sample is moved" (seed: u16) {
  var rng = random.stream(seed, 4), plants = two_parents(seed)
  siblings = List.filled_by(Size(1 + rng.below(4)), n => "K{n}").join(" ")
  if rng.chance(0.3) {
    plants.cross("Hybrid", "A", "B")
    plants.cross(siblings, "Hybrid", "Hybrid")
    plants.withhold("Hybrid")
  } else {
    plants.cross(siblings, "A", "B", selfings: if rng.chance(0.5) { 0 } else { 5 })
  }

  // A copy with few calls matches the full sample, but the full one doesn't match it.
  (copied, source) = each(("A", "B"), ("B", "A"))
  plants.mislabel(copied, source)
  plants.leave_unread(copied, 0, each(0, 55))
  found = findings_on(plants)
  expect found.all(finding => finding.cause is :undecided and doubts(plants, finding, copied))
  expect not found.any(finding => finding.details.any(line => line.contains("Exchange the")))
  expect found.is_empty() or notes_match(found, copied, source)
}

// X is from A x B, whose samples its sibling confirms, and X's own sample is a stray.
fn with_stray_offspring(seed: u16, allele_count: Size, selfings: Size) -> Nursery {
  var plants = Nursery(seed, marker_count: 200, allele_count)
  plants.founders("A B C D Stranger")
  plants.cross("X Sibling", "A", "B", selfings)
  plants.put_only_sample_in("X", "Stranger")
  plants
}

fn expect_new_sample_of(plants: Nursery, name: Str) {
  found = findings_on(plants)
  expect found.any(finding => doubts(plants, finding, name))
  expect found.all(finding => finding.cause is not :wrong_parent)
}

test "lines selfed from a stray and an unknown plant don't put the blame on the breeder" (
  seed: u16,
) {
  var rng = random.stream(seed, 5)
  var plants = with_stray_offspring(seed, allele_count: 2, selfings: 0)
  lines = List.filled_by(Size(1 + rng.below(4)), n => "L{n}").join(" ")
  selfings = Size(1 + rng.below(3))
  plants.cross(lines, "X", "C", selfings)
  plants.withhold("C")
  (first, second) = each(("X", "C"), ("", "X"))
  plants.declare(lines, first, second, selfings)
  expect_new_sample_of(plants, "X")
}

test "lines that were crossed back to an inbred stray, and selfed, don't blame the breeder" (
  seed: u16,
) {
  var rng = random.stream(seed, 6)
  var plants = with_stray_offspring(seed, allele_count: 4, selfings: 30)
  plants.cross("Hybrid", "C", "X")
  if rng.chance(0.5) { plants.cross("Other", "D", "X") }
  lines = List.filled_by(Size(1 + rng.below(4)), n => "L{n}").join(" ")
  (first, second) = each(("Hybrid", "X"), ("X", "Hybrid"))
  plants.cross(lines, first, second, selfings: 30)
  expect_new_sample_of(plants, "X")
}

fn expect_copy_of_offspring_is_named(seed: u16, unread: Size) {
  var rng = random.stream(seed, 7), plants = two_parents(seed)
  plants.founders("C")
  plants.cross("Source", "A", if rng.chance(0.8) { "B" } else { "C" }, selfings: Size(rng.below(3)))
  siblings = List.filled_by(Size(1 + rng.below(5)), n => "K{n}")
  plants.cross(siblings.join(" "), "A", "C")
  plants.mislabel("A", "Source")
  plants.leave_unread("A", 0, unread)
  found = findings_on(plants)
  expect found.all(finding => finding.cause is not :wrong_parent)

  // With few markers, another offspring can fit the copy by chance, and so confirm it.
  if found.sum(finding => finding.plants.size) == siblings.size {
    expect notes_match(found, "A", "Source")
  }
}

test "a parent's tube that was filled from its offspring is named, and no breeder is blamed" (
  seed: u16,
) {
  expect_copy_of_offspring_is_named(seed, unread: each(0, 55))
}

test "no breeder is blamed if a half sibling happens to fit a copy in its parent's tube" {
  expect_copy_of_offspring_is_named(each(394, 575), unread: 55)
}
