// The rules about findings, tried on drawn nurseries. findings.tests has cases with their words.
import random
import ./careless { careless_nursery, plant_below, plant_count }
import ./duplicates
import ./findings { Finding }
import ./fixtures { advice_of, is_rejected, pedigree_of, results_in, study_before, study_of }
import ./inheritance { Cross, Plant }
import ./nursery { Nursery }
import ./showing
import ./standards { Standard }
import ./standing
import ./study { Study }

test "each pedigree in conflict is in exactly one finding" (seed: u16) {
  plants = careless_nursery(seed)
  suggested = advice_of(plants)
  explained = findings.all(pedigree_of(plants), suggested).flat_map(finding => finding.plants)
  expect explained.sorted() == suggested.given.in_conflict(Standard {})
}

// Whether the plant's sample shares enough markers with a relative's, in a cross that passes.
fn fits_a_relative(current: Study, plant: Plant) -> Bool {
  current.crosses.any(cross => {
    found = current.evidence[cross.child]
    cross.involves(plant) and found.most_read() >= 10 and not Standard {}.is_in_conflict(found)
  })
}

test "samples are called exchanged only on evidence about both" (seed: u16) {
  plants = careless_nursery(seed)
  suggested = advice_of(plants)
  found = findings.all(pedigree_of(plants), suggested)
  for at, explanation in suggested.explanations {
    current = study_before(suggested, at)
    for choice in explanation.choices {
      if found[at].cause is not :exchanged_samples { continue }
      :swap(a, b) = choice.change else panic("only swaps get this title")
      (before, after) = (standing.of_samples(current, Standard {}), current.after(choice.change))
      for plant in [a, b] {
        expect not standing.of_samples(after, Standard {})[plant].is_accused()
        expect before[plant].is_accused() or fits_a_relative(after, plant)
      }
    }
  }
}

test "a duplicate matches once the suggestions above it are accepted" (seed: u16) {
  plants = careless_nursery(seed)
  (pedigrees, suggested) = (pedigree_of(plants), advice_of(plants))
  for at, finding in findings.all(pedigrees, suggested) {
    current = study_before(suggested, at)
    for plant in finding.doubtful {
      opening = "The sample of {pedigrees.names[plant]} matches "
      line = finding.details.first_where(each => each.starts_with(opening)) else continue
      words = line[opening.size..].replace(",", "")
      matches = duplicates.of(current.rows, plant, Standard {}).map(other => pedigrees.names[other])
      expect words.words().all(word => not word.starts_with("P") or matches.has(word))
    }
  }
}

// Whether the finding's words rule out the parent or its cross, or replace it.
fn is_blamed(finding: Finding, parent: Str, is_in_cross: Bool) -> Bool {
  finding.details.any(line => {
    if line.starts_with("The markers rule out the cross") { return is_in_cross }
    ruled_out = line.cut('.').0.strip_prefix("The markers rule out ") else ""
    line.contains("Replace {parent} with ") or ruled_out.replace(",", "").words().has(parent)
  })
}

fn offspring_of(current: Study, parent: Plant) -> List<Cross> {
  current.crosses.filter(cross => cross.first == [parent] or cross.second == [parent])
}

// Whether the offspring agrees with the parent, in a way that a stray wouldn't have.
fn is_witness(current: Study, cross: Cross, parent: Plant) -> Bool {
  found = current.evidence[cross.child]
  has_to_show = cross.is_selfed and cross.first != cross.second
  found.both.agreed >= 10
    and not duplicates.are_alike(current.rows[parent], current.rows[cross.child], Standard {})
    and (not has_to_show
      or showing.is_parent_shown(Standard {}, current.rows, cross, found, parent))
}

// Whether one of the parent's offspring is a witness for it, and all that plant's siblings fit too.
fn has_sound_family(current: Study, parent: Plant) -> Bool {
  offspring = offspring_of(current, parent)
  offspring.any(cross => {
    siblings = offspring.filter(other => standing.family_of(other) == standing.family_of(cross))
    is_witness(current, cross, parent)
      and not siblings.any(sibling => is_rejected(current, sibling))
  })
}

// Both studies have the swaps above the finding, and `corrected` has the new parents too.
fn expect_fair_blame(
  swaps_only: Study,
  corrected: Study,
  finding: Finding,
  parent: Plant,
  name: Str,
) {
  is_copy = not duplicates.of(swaps_only.rows, parent, Standard {}).is_empty()
  is_cleared = has_sound_family(swaps_only, parent) and has_sound_family(corrected, parent)
  is_noted = finding.details.any(line => line.starts_with("The sample of {name} matches "))
  if is_copy and offspring_of(swaps_only, parent).all(cross => is_rejected(swaps_only, cross)) {
    expect is_noted and finding.cause is not :wrong_parent
  } else if not is_copy or (is_cleared and not finding.plants.has(parent)) {
    expect not is_noted
  }
}

fn expect_fair_findings(seed: u16) {
  var rng = random.stream(seed, 5), plants = careless_nursery(seed)
  plants.mislabel(plant_below(edit rng, plant_count), plant_below(edit rng, plant_count))
  (pedigrees, suggested) = (pedigree_of(plants), advice_of(plants))
  for at, finding in findings.all(pedigrees, suggested) {
    current = study_before(suggested, at)
    swaps_only = Study(current.rows, pedigrees.parentages)
    for parent, name in pedigrees.names[..pedigrees.sample_count] {
      is_in_cross = finding.plants.any(plant => current.crosses[plant].parents().has(parent))
      if is_blamed(finding, name, is_in_cross) {
        expect_fair_blame(swaps_only, current, finding, parent, name)
      }
    }
  }
}

test "a blamed parent that matches another plant is doubted, unless its offspring confirm it" (
  seed: u16,
) {
  expect_fair_findings(seed)
}

test "a blamed parent's match is judged fairly if a suggestion above takes its offspring away" {
  expect_fair_findings(2078)
}

test "an offspring that fits a blamed parent doesn't always clear its match" {
  expect_fair_findings(each(97, 33049))
}

// The names of some of the sampled plants, from a few to nearly all.
fn some_samples(plants: Nursery, seed: u16) -> List<Text> {
  var rng = random.stream(seed, 6)
  share = rng.float()
  results_in(plants.marker_file()).samples.filter(_ => rng.chance(share))
}

// The words of a finding that say whose samples to move, distrust or take again.
fn doubting_words(finding: Finding) -> List<Text> {
  var words = List<Text>()
  for line in finding.details {
    doubt = line.cut_text(" matches ").0
    named = doubt.cut_text("sample of ").1
      else doubt.cut_text("samples of ").1
      else doubt.cut_text("No relative confirms ").1
      else ""
    words.extend(named.replace(",", "").replace(".", "").words().map(word => "{word}"))
  }

  words
}

test "no finding moves or doubts a verified sample, and each conflict is still explained" (
  seed: u16,
) {
  set_time_limit(120s)
  var rng = random.stream(seed, 5), plants = careless_nursery(seed)
  plants.mislabel(plant_below(edit rng, plant_count), plant_below(edit rng, plant_count))
  verified = some_samples(plants, seed)
  suggested = advice_of(plants, verified.join(" "))
  found = findings.all(pedigree_of(plants), suggested)
  for finding in found {
    doubted = doubting_words(finding)
    expect not doubted.any(word => verified.has(word))
    expect doubted.is_empty() == (finding.cause is :wrong_parent)
  }

  expect found.flat_map(finding => finding.plants).sorted()
    == study_of(plants).in_conflict(Standard {})
}
