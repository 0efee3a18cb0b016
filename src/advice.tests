// The rules in NOTES.md, tried on small nurseries that are full of mistakes.
import random
import ./duplicates
import ./fault { Fault }
import ./findings
import ./fixtures {
  advice_of, pedigree_of, report_on, report_on_files, results_in, study_before, study_of,
}
import ./inheritance { Cross }
import ./model { Model }
import ./nursery { Nursery }
import ./pedigree { Substitute }
import ./showing
import ./standing

const plant_count = 12
const marker_count = 24

fn plant_below(edit rng: random.Rng, limit: Int) -> Text { "P{rng.below(limit)}" }

// Some samples are absent or have gaps, but all that's declared or read is true.
fn honest_nursery(seed: u16) -> Nursery {
  var rng = random.stream(seed, 0), plants = Nursery(seed, marker_count, allele_count: 3)
  plants.founders("P0 P1 P2 P3")
  for n in 4..plant_count {
    first = plant_below(edit rng, n)
    second = if rng.chance(0.2) { first } else { plant_below(edit rng, n) }
    plants.cross("P{n}", first, second, selfings: if rng.chance(0.3) { 2 } else { 0 })
  }

  for _ in 0..2 {
    plants.withhold(plant_below(edit rng, plant_count))
    plants.leave_unread(plant_below(edit rng, plant_count), 0, rng.below(marker_count + 1))
  }

  plants
}

fn careless_nursery(seed: u16) -> Nursery {
  var rng = random.stream(seed, 1), plants = honest_nursery(seed)
  for _ in 0..rng.between(1, 5) {
    n = 1 + rng.below(plant_count - 1)
    (name, earlier) = ("P{n}", plant_below(edit rng, n))
    match rng.below(6) {
      0 | 1 => plants.exchange(name, earlier)
      2 => plants.mislabel(name, earlier)
      3 => plants.declare(name, earlier, plant_below(edit rng, n))
      4 => plants.declare(name, earlier, "")
      else => plants.misread(name, n, n + 1)
    }
  }

  plants
}

test "true pedigrees never conflict" (seed: u16) {
  expect advice_of(honest_nursery(seed)).given.total_conflicts() == 0
}

test "the model counts the same conflicts, and fewer after each suggested swap" (seed: u16) {
  set_time_limit(120s)
  plants = careless_nursery(seed)
  names = pedigree_of(plants).names
  suggested = advice_of(plants)
  plain = Model(plants.pedigree_file(), plants.marker_file())
  conflicts = plain.conflicts()
  expect suggested.given.total_conflicts() == conflicts
  for at, explanation in suggested.explanations {
    for choice in explanation.choices {
      expect choice.conflicts_after < explanation.conflicts_before
      :swap(a, b) = choice.change else continue
      after = plain.exchanged(names[a], names[b]).conflicts()
      expect after < conflicts
      if at == 0 { expect after == choice.conflicts_after }
    }
  }
}

test "the report's table has the model's numbers and verdicts" (seed: u16) {
  set_time_limit(120s)
  plants = careless_nursery(seed)
  plain = Model(plants.pedigree_file(), plants.marker_file())
  printed = report_on(plants)
  (_, some(table)) = printed.cut_text("verdict\n") else panic("the report ends with a table")
  expect table.lines().size
    == plain.pedigrees.count((_, cells) => not cells[0].is_empty() or not cells[1].is_empty())
  for line in table.lines() {
    words = line.words().list()
    expect words.join(" ").ends_with(" {plain.judged(words[0])}")
  }
}

test "accepting every suggested parent makes no plant its own ancestor" (seed: u16) {
  plants = careless_nursery(seed)
  var ancestors = pedigree_of(plants).parentages.map(parentage => Set.of(parentage.parents()))
  for choice in advice_of(plants).explanations.flat_map(explanation => explanation.choices) {
    :reparent(children, substitute) = choice.change else continue
    for child in children { ancestors[child].add(substitute.to) }
  }

  for between in 0..plant_count {
    above = copy ancestors[between]
    for edit known in ancestors {
      if known.has(between) { known.add_all(above) }
    }
  }

  for plant, known in ancestors { expect not known.has(plant) }
}

// Each choice is judged on the study that the explanations above it leave.
fn expect_sound_choices(seed: u16) {
  suggested = advice_of(careless_nursery(seed))
  for at, explanation in suggested.explanations {
    current = study_before(suggested, at)
    standings = standing.of_samples(current, Standard {})
    for choice in explanation.choices {
      match choice.change {
        :swap(a, b) => {
          after = standing.of_samples(current.after(choice.change), Standard {})
          expect not after[a].is_accused() or not after[b].is_accused()
          expect choice.possible_strays.is_empty() == [a, b].all(plant => {
            not after[plant].is_accused()
              and (standings[plant].is_accused() or after[plant].is_confirmed)
          })
        }
        :reparent(children, substitute) => {
          expect substitute.to < current.rows.size and not standings[substitute.to].is_suspect()
          parents = current.parentages[children[0]].parents()
          expect parents.has(substitute.from)
          expect children.all(child => current.parentages[child].parents() == parents)
        }
      }
    }
  }
}

test "each choice keeps the rules about samples and parents" (seed: u16) {
  expect_sound_choices(seed)
}

test "a choice keeps the rules even if a suggestion above it has changed what the relatives say" {
  expect_sound_choices(each(1166, 1819, 11651, 14049))
}

test "each pedigree in conflict is in exactly one finding" (seed: u16) {
  plants = careless_nursery(seed)
  suggested = advice_of(plants)
  explained = findings.all(pedigree_of(plants), suggested).flat_map(finding => finding.plants)
  expect explained.sorted() == suggested.given.in_conflict(Standard {})
}

test "reversing calls doesn't change the report" (seed: u16) {
  plants = careless_nursery(seed)
  var rng = random.stream(seed, 2), lines = List<Text>()
  for line in plants.marker_file().lines() {
    var cells = List<Text>()
    for cell in line.split(',') {
      cells.push(if cell.cut('/') is (a, some(b)) and rng.chance(0.5) { "{b}/{a}" } else { cell })
    }

    lines.push(cells.join(","))
  }

  expect report_on_files(plants.pedigree_file(), lines.join("\n")) == report_on(plants)
}

// The table at the end is left out, since it shows the parents as they were written.
test "reversing parents doesn't change the report" (seed: u16) {
  plants = careless_nursery(seed)
  var rng = random.stream(seed, 3), lines = List<Text>()
  for at, line in plants.pedigree_file().lines() {
    [name, first, second, selfings] = line.split(',').list() else panic("a row has four cells")
    lines.push(if at > 0 and rng.chance(0.5) { "{name},{second},{first},{selfings}" } else { line })
  }

  expect report_on_files(lines.join("\n"), plants.marker_file()).cut_text("Pedigrees as declared").0
    == report_on(plants).cut_text("Pedigrees as declared").0
}

test "markers that are missing everywhere change only the report's first line" (seed: u16) {
  plants = careless_nursery(seed)
  var padded = ""
  for at, line in plants.marker_file().lines() {
    extra = List.filled_by(100, n => if at == 0 { "extra{n}" } else { "-" })
    padded.add("{line},{extra.join(",")}\n")
  }

  expect report_on_files(plants.pedigree_file(), padded).lines()[1..]
    == report_on(plants).lines()[1..]
}

test "the careless nurseries get both swaps and new parents" {
  var changes = List<Change>()
  for seed in 0..40 {
    explanations = advice_of(careless_nursery(u16(seed))).explanations
    changes.extend(explanations.map(explanation => explanation.choices[0].change))
  }

  swaps = changes.count(change => change is :swap(_, _))
  expect swaps >= 5 and changes.size - swaps >= 5
}

// Whether the plant's sample shares enough markers with a relative's, in a cross that passes.
fn fits_a_relative(current: Study, plant: Plant) -> Bool {
  current.crosses.any(cross => {
    found = current.evidence[cross.child]
    cross.involves(plant) and found.most_read() >= 10 and not Standard {}.is_in_conflict(found)
  })
}

test "samples are called exchanged only on evidence about both" (seed: u16) {
  plants = careless_nursery(seed)
  suggested = advice_of(plants)
  found = findings.all(pedigree_of(plants), suggested)
  for at, explanation in suggested.explanations {
    current = study_before(suggested, at)
    for choice in explanation.choices {
      if found[at].cause is not :exchanged_samples { continue }
      :swap(a, b) = choice.change else panic("only swaps get this title")
      (before, after) = (standing.of_samples(current, Standard {}), current.after(choice.change))
      for plant in [a, b] {
        expect not standing.of_samples(after, Standard {})[plant].is_accused()
        expect before[plant].is_accused() or fits_a_relative(after, plant)
      }
    }
  }
}

test "a duplicate matches once the suggestions above it are accepted" (seed: u16) {
  plants = careless_nursery(seed)
  (pedigrees, suggested) = (pedigree_of(plants), advice_of(plants))
  for at, finding in findings.all(pedigrees, suggested) {
    current = study_before(suggested, at)
    for plant in finding.doubtful {
      opening = "The sample of {pedigrees.names[plant]} matches "
      line = finding.details.first_where(each => each.starts_with(opening)) else continue
      words = line[opening.size..].replace(",", "")
      matches = duplicates.of(current.rows, plant, Standard {}).map(other => pedigrees.names[other])
      expect words.words().all(word => not word.starts_with("P") or matches.has(word))
    }
  }
}

// Whether the finding's words rule out the parent or its cross, or replace it.
fn is_blamed(finding: findings.Finding, parent: Str, is_in_cross: Bool) -> Bool {
  finding.details.any(line => {
    if line.starts_with("The markers rule out the cross") { return is_in_cross }
    ruled_out = line.cut('.').0.strip_prefix("The markers rule out ") else ""
    line.contains("Replace {parent} with ") or ruled_out.replace(",", "").words().has(parent)
  })
}

fn offspring_of(current: Study, parent: Plant) -> List<Cross> {
  current.crosses.filter(cross => cross.first == [parent] or cross.second == [parent])
}

fn is_rejected(current: Study, cross: Cross) -> Bool {
  Standard {}.is_in_conflict(current.evidence[cross.child])
}

// Whether the offspring agrees with the parent, in a way that a stray wouldn't have.
fn is_witness(current: Study, cross: Cross, parent: Plant) -> Bool {
  found = current.evidence[cross.child]
  has_to_show = cross.is_selfed and cross.first != cross.second
  found.both.agreed >= 10
    and not duplicates.are_alike(current.rows[parent], current.rows[cross.child], Standard {})
    and (not has_to_show
      or showing.is_parent_shown(Standard {}, current.rows, cross, found, parent))
}

// Whether one of the parent's offspring is a witness for it, and all that plant's siblings fit too.
fn has_sound_family(current: Study, parent: Plant) -> Bool {
  offspring = offspring_of(current, parent)
  offspring.any(cross => {
    siblings = offspring.filter(other => standing.family_of(other) == standing.family_of(cross))
    is_witness(current, cross, parent)
      and not siblings.any(sibling => is_rejected(current, sibling))
  })
}

// Both studies have the swaps above the finding, and `corrected` has the new parents too.
fn expect_fair_blame(
  swaps_only: Study,
  corrected: Study,
  finding: findings.Finding,
  parent: Plant,
  name: Str,
) {
  is_copy = not duplicates.of(swaps_only.rows, parent, Standard {}).is_empty()
  is_cleared = has_sound_family(swaps_only, parent) and has_sound_family(corrected, parent)
  is_noted = finding.details.any(line => line.starts_with("The sample of {name} matches "))
  if is_copy and offspring_of(swaps_only, parent).all(cross => is_rejected(swaps_only, cross)) {
    expect is_noted and finding.cause is not :wrong_parent
  } else if not is_copy or (is_cleared and not finding.plants.has(parent)) {
    expect not is_noted
  }
}

fn expect_fair_findings(seed: u16) {
  var rng = random.stream(seed, 5), plants = careless_nursery(seed)
  plants.mislabel(plant_below(edit rng, plant_count), plant_below(edit rng, plant_count))
  (pedigrees, suggested) = (pedigree_of(plants), advice_of(plants))
  for at, finding in findings.all(pedigrees, suggested) {
    current = study_before(suggested, at)
    swaps_only = Study(current.rows, pedigrees.parentages)
    for parent, name in pedigrees.names[..pedigrees.sample_count] {
      is_in_cross = finding.plants.any(plant => current.crosses[plant].parents().has(parent))
      if is_blamed(finding, name, is_in_cross) {
        expect_fair_blame(swaps_only, current, finding, parent, name)
      }
    }
  }
}

test "a blamed parent that matches another plant is doubted, unless its offspring confirm it" (
  seed: u16,
) {
  expect_fair_findings(seed)
}

test "a blamed parent's match is judged fairly if a suggestion above takes its offspring away" {
  expect_fair_findings(2078)
}

test "an offspring that fits a blamed parent doesn't always clear its match" {
  expect_fair_findings(each(97, 33049))
}

// The names of some of the sampled plants, from a few to nearly all.
fn some_samples(plants: Nursery, seed: u16) -> List<Text> {
  var rng = random.stream(seed, 6)
  share = rng.float()
  results_in(plants.marker_file()).samples.filter(_ => rng.chance(share))
}

// The words of a finding that say whose samples to move, distrust or take again.
fn doubting_words(finding: findings.Finding) -> List<Text> {
  var words = List<Text>()
  for line in finding.details {
    doubt = line.cut_text(" matches ").0
    named = doubt.cut_text("sample of ").1
      else doubt.cut_text("samples of ").1
      else doubt.cut_text("No relative confirms ").1
      else ""
    words.extend(named.replace(",", "").replace(".", "").words().map(word => "{word}"))
  }

  words
}

test "no finding moves or doubts a verified sample, and each conflict is still explained" (
  seed: u16,
) {
  set_time_limit(120s)
  var rng = random.stream(seed, 5), plants = careless_nursery(seed)
  plants.mislabel(plant_below(edit rng, plant_count), plant_below(edit rng, plant_count))
  verified = some_samples(plants, seed)
  suggested = advice_of(plants, verified.join(" "))
  found = findings.all(pedigree_of(plants), suggested)
  for finding in found {
    doubted = doubting_words(finding)
    expect not doubted.any(word => verified.has(word))
    expect doubted.is_empty() == (finding.cause is :wrong_parent)
  }

  expect found.flat_map(finding => finding.plants).sorted()
    == study_of(plants).in_conflict(Standard {})
}

// Two families, in which the first `count` plants have each other's samples, as when two trays are
// mixed up.
fn with_mixed_trays(seed: u16, size: Size, count: Size) -> Nursery {
  var plants = Nursery(seed)
  plants.founders("A B C D")
  for n in 0..size {
    plants.cross("X{n}", "A", "B")
    plants.cross("Y{n}", "C", "D")
    if n < count { plants.exchange("X{n}", "Y{n}") }
  }

  plants
}

// A search takes time for each pair of samples, so one for each swap would take minutes for a tray.
fn conflicts_after_one_search(plants: Nursery) -> Int {
  given = study_of(plants)
  var suggested = Advice {
    standard: Standard {},
    lineage: pedigree_of(plants).ancestry,
    given,
    revised: Revision(given),
    explanations: [],
  }

  suggested.search_once()
  suggested.revised.corrected.total_conflicts()
}

test "one search sorts out two trays that were mixed up" {
  expect conflicts_after_one_search(with_mixed_trays(1, 12, 8)) == 0
}

test "one search finds any number of swaps between plants that have no offspring" (seed: u16) {
  var rng = random.stream(seed, 4), plants = Nursery(seed), names = List<Text>()
  for family in 0..3 {
    plants.founders("A{family} B{family}")
    siblings = List.filled_by(6, n => "P{family}_{n}")
    plants.cross(siblings.join(" "), "A{family}", "B{family}")
    names.extend(siblings)
  }

  // Exchanges among all three families would make rings, whose swaps do depend on each other.
  for n in 0..6 {
    if rng.chance(0.6) { plants.exchange(names[n], names[n + 6 * rng.between(1, 2)]) }
  }

  expect conflicts_after_one_search(plants) == 0
}

// Selfed lines from P0 x P1, on so few markers that sisters and other varieties often fit by
// chance. P0's sample is a stray, and an exchange may hide a relative's word for P1.
fn with_stray_parent(seed: u16) -> Nursery {
  var rng = random.stream(seed, 7), plants = Nursery(seed, marker_count, allele_count: 2)
  plants.inbred_founders("P0 P1 P2 P3 P4 P5 Stranger")
  plants.cross(List.filled_by(Size(2 + rng.below(5)), n => "L{n}").join(" "), "P0", "P1", 6)
  if rng.chance(0.5) {
    plants.cross("Kid", "P1", "P2")
    plants.cross("Other", "P3", "P4")
    if rng.chance(0.5) { plants.exchange("Kid", "Other") }
  }

  plants.put_only_sample_in("P0", "Stranger")
  plants
}

// Whether the cross is in conflict, and the parent's mate isn't alone at fault.
fn rejects(current: Study, cross: Cross, parent: Plant) -> Bool {
  found = current.evidence[cross.child]
  (first, second) = (Standard {}.rejects(found.first), Standard {}.rejects(found.second))
  is_rejected(current, cross)
    and ((cross.first.has(parent) and (first or not second))
      or (cross.second.has(parent) and (second or not first)))
}

// `swaps_only` has the swaps above the choice, and `current` has the new parents too.
fn expect_fair_replacement(swaps_only: Study, current: Study, choice: Choice) {
  :reparent(_, Substitute { from, to, .. }) = choice.change else return
  parent = standing.of_samples(swaps_only, Standard {}).get(from) else return
  if parent.is_confirmed { return }
  rejecting = swaps_only.crosses.filter(cross => rejects(swaps_only, cross, from))
  expect not rejecting.any(cross => cross.child == to)

  after = current.after(choice.change)
  for _, siblings in rejecting.group_by(cross => standing.family_of(cross)) {
    repaired = siblings.count(cross => {
      (before, now) = (current.crosses[cross.child], after.crosses[cross.child])
      is_rejected(current, before)
        and Fault(current.rows, before, Standard {}).is_repaired_by(after.rows, now)
    })

    if 0 < repaired < siblings.size { expect choice.possible_strays.has(from) }
  }
}

fn expect_fair_replacements(plants: Nursery) {
  suggested = advice_of(plants)
  for at, explanation in suggested.explanations {
    current = study_before(suggested, at)
    swaps_only = Study(current.rows, suggested.given.parentages)
    for choice in explanation.choices { expect_fair_replacement(swaps_only, current, choice) }
  }
}

test "an unconfirmed parent gives way to no offspring that rejects it, and stays in doubt" (
  seed: u16,
) {
  expect_fair_replacements(with_stray_parent(seed))
  expect_fair_replacements(careless_nursery(seed))
}

test "an offspring that rejects a parent doesn't replace it, even after getting a new parent" {
  expect_fair_replacements(with_stray_parent(each(143, 173, 260, 433)))
}
