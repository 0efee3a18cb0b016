import random
import ./fixtures { advice_of, pedigree_of, report_on, two_families }
import ./model { Model }
import ./nursery { Nursery }
import ./pedigree { Parentage }
import ./wording

// What the plant's line under "Not enough evidence" suggests, or "" if it suggests nothing.
fn suggested_in(printed: Str, name: Str) -> Text {
  (_, some(section)) = printed.cut_text("\nNot enough evidence\n") else panic("no such section")
  line = section.lines().first_where(each => each.starts_with("  {name}: ")) else panic("no line")
  line.cut_text(" Suggested as the other parent: ").1 else ""
}

// Open is from A x C, but is declared from A alone.
fn open_pollinated() -> Nursery {
  var plants = two_families()
  plants.cross("Open", "A", "C")
  plants.declare("Open", "A", "")
  plants
}

test "a descendant isn't offered or counted, even through a plant that has no sample" {
  parent = each("Open", "Between", "A")
  var plants = open_pollinated()
  plants.cross("Between", "Open", "Open")
  plants.withhold("Between")
  for name in ["T1", "T2", "T3"] { plants.add_twin(name, "Open") }
  plants.declare("T1", parent, "Lost")
  expect suggested_in(report_on(plants), "Open")
    == if parent == "A" { "C, T1 and T2, among others." } else { "C, T2 and T3." }
}

test "a plant that an explanation makes a descendant isn't offered for a blank" {
  var plants = open_pollinated()
  plants.cross("Kid", "Open", "D")
  plants.declare("Kid", "B", "D")
  plants.add_twin("Late", "C")
  plants.leave_unread("Late", 12, 100)
  expect suggested_in(report_on(plants), "Open") == "C and Late."

  // Kid's gaps keep it from being compared with Late.
  plants.leave_unread("Kid", 0, 12)
  plants.declare("Late", "Kid", "Lost")
  printed = report_on(plants)
  expect printed.contains("Replace B with Open as a parent of Kid.")
  expect suggested_in(printed, "Open") == "C."
}

test "plants that fit each other's blanks aren't suggested in a loop" {
  var plants = open_pollinated()
  for name in ["Second", "Third"] { plants.add_twin(name, "Open") }
  plants.declare("Second Third", "A", "")
  printed = report_on(plants)
  expect suggested_in(printed, "Open") == "C, Second and Third."
  expect suggested_in(printed, "Second") == "C and Third."
  expect suggested_in(printed, "Third") == "C."
}

test "a line's best fit isn't lost to the second best of a line above it" {
  var plants = open_pollinated()
  plants.add_twin("Kid", "Open")
  plants.declare("Kid", "C", "")
  plants.set_calls("A", 0, 1, "Y/Y")  // So Open fits Kid's blank better than A does.
  printed = report_on(plants)
  expect suggested_in(printed, "Open") == "C."
  expect suggested_in(printed, "Kid") == "Open and A."
}

test "a plant that's only among the others can still have the first as its parent" {
  var plants = open_pollinated()
  for name in ["T1", "T2"] { plants.add_twin(name, "C") }
  plants.add_twin("Second", "Open")
  plants.declare("Second", "A", "")
  printed = report_on(plants)
  expect suggested_in(printed, "Open") == "C, T1 and T2, among others."
  expect suggested_in(printed, "Second") == "C, Open and T1, among others."
}

test "a suspect sample isn't offered, unless a new one has verified it" {
  var plants = two_families()
  plants.founders("Stranger")
  plants.cross("Z", "B", "C")
  plants.cross("Open", "A", "Stranger")
  plants.declare("Open", "A", "")
  plants.put_only_sample_in("C", "Stranger")
  expect report_on(plants).contains("The sample of C conflicts with its offspring in several")
  expect suggested_in(report_on(plants), "Open") == ""
  expect suggested_in(report_on(plants, verified: "C"), "Open") == "C."
}

test "a sample that's suspect only until it's exchanged is offered under its right name" {
  var plants = open_pollinated()
  plants.cross("Z", "A", "D")
  plants.cross("W", "B", "C")
  plants.exchange("C", "D")
  printed = report_on(plants)
  expect printed.contains("Exchange the samples of C and D.")
  expect suggested_in(printed, "Open") == "C."
}

test "the plant's own sample is the one that an exchange leaves it" {
  var plants = open_pollinated()
  plants.exchange("Open", "X1")
  printed = report_on(plants)
  expect printed.contains("Exchange the samples of X1 and Open.")
  expect suggested_in(printed, "Open") == "C."
}

test "nothing is suggested beside a parent that has no sample, whatever stands in for it" {
  var plants = two_families()
  plants.cross("Between", "A", each("A", "B"))
  plants.cross("Open", "Between", "C")
  plants.declare("Open", "Between", "")
  plants.withhold("Between")
  expect suggested_in(report_on(plants), "Open") == ""
}

test "a plant that's in conflict with its named parent gets no suggestion" {
  var plants = open_pollinated()
  plants.exchange("Open", "Y1")
  printed = report_on(plants)
  expect printed.contains("Exchange the samples of Y1 and Open.")
  expect not printed.contains("other parent")
}

test "a plant fits with as many conflicts as reading errors explain, and no more" {
  errors: Size = each(4, 5)
  var plants = open_pollinated()
  plants.misread("C", 0, errors)
  plants.set_calls("Open", 0, errors, "Y/Y")
  plants.set_calls("A", 0, errors, "Y/Y")
  plants.withhold("X1 X2 Y1 Y2")
  expect suggested_in(report_on(plants), "Open") == if errors == 4 { "C." } else { "" }
}

// A dozen plants with so few markers that relatives often fit. Many have a blank parent, and there
// are mistakes too.
fn with_blanks(seed: u16) -> Nursery {
  var rng = random.stream(seed, 0), plants = Nursery(seed, marker_count: 14, allele_count: 3)
  plants.founders("P0 P1 P2")
  for n in 3..12 {
    (name, first) = ("P{n}", "P{rng.below(n)}")
    selfings: Size = if rng.chance(0.2) { 1 } else { 0 }
    plants.cross(name, first, "P{rng.below(n)}", selfings)
    match rng.below(8) {
      0 | 1 => plants.declare(name, first, "", selfings)
      2 | 3 => plants.declare(name, "", first, selfings)
      4 => plants.declare(name, first, "P{rng.below(n)}", selfings)
      else => {}
    }
  }

  // A stray that two families reject, and that would fit as a parent wherever its source does.
  if rng.chance(0.3) {
    plants.add_twin("Stray", "P{rng.below(12)}")
    for (name, mate) in [("K0", "P0"), ("K1", "P1")] {
      plants.cross(name, "Stray", mate, selfings: 1)
      plants.misread(name, 0, 6)
    }
  }

  if rng.chance(0.4) { plants.exchange("P{rng.below(12)}", "P{rng.below(12)}") }
  if rng.chance(0.3) { plants.mislabel("P{rng.below(12)}", "P{rng.below(12)}") }
  if rng.chance(0.3) { plants.withhold("P{rng.below(12)}") }
  plants.leave_unread("P{rng.below(12)}", 0, rng.below(7))
  plants.misread("P{rng.below(12)}", 13, 14)
  plants
}

fn descends(links: [(Text, Text)], name: Str, ancestor: Str) -> Bool {
  name == ancestor
    or links.any(((child, parent)) => child == name and descends(links, parent, ancestor))
}

// The model as the first suggestion of every explanation leaves it.
fn corrected(given: Model, suggested: Advice, names: [Text]) -> Model {
  var plain = given
  for explanation in suggested.explanations {
    if explanation.choices[0].change is :swap(a, b) { plain = plain.exchanged(names[a], names[b]) }
  }

  for plant, parentage in suggested.revised.corrected.parentages {
    if parentage is Parentage { first: some(first), second: some(second), .. } {
      plain = plain.with_parents(names[plant], names[first], names[second])
    }
  }

  plain
}

// Returns a word for each thing that decided what a line suggests. The explanations, and which
// samples are suspect, are the program's.
fn expect_blanks_by_hand(seed: u16) -> List<Text> {
  plants = with_blanks(seed)
  (names, suggested, printed) = (pedigree_of(plants).names, advice_of(plants), report_on(plants))
  given = Model(plants.pedigree_file(), plants.marker_file())
  plain = corrected(given, suggested, names)
  var suspects = Set<Text>(), seen = List<Text>()
  for plant, each in standing.of_samples(suggested.revised.corrected, Standard {}) {
    if each.is_suspect() { suspects.add(names[plant]) }
  }

  var links: List<(Text, Text)> =
    suggested.lineage.links.map(link => { (names[link.child], names[link.parent]) })
  var offered = Map<Text, List<Text>>(), named = Map<Text, List<Text>>()
  for name, cells in given.pedigrees {
    if cells[0] + cells[1] == "" or not given.judged(name).ends_with("evidence") { continue }
    fits = if given.samples.has(name) { plain.fits_for_blank(name) } else { [] }
    if fits.any(other => suspects.has(other)) { seen.push("suspect") }
    if fits.any(other => descends(links, other, name)) { seen.push("descendant") }
    offered[name] =
      fits.filter(other => not suspects.has(other) and not descends(links, other, name))
  }

  for _ in 0..3 {
    for name, fits in offered {
      edit listed = named.get_or_insert(name, [])
      next = fits.first_where(other => not listed.has(other) and not descends(links, other, name))
        else continue
      listed.push(next)
      links.push((name, next))
    }
  }

  for name, fits in offered {
    listed = named.get(name) else panic("every line has had its turns")
    ending = if listed.is_empty() { "" } else if fits.size > 3 { ", among others." } else { "." }
    expect suggested_in(printed, name) == wording.listed(listed) + ending

    if fits.size > 3 { seen.push("more") }
    if not fits.is_empty() and plain != given { seen.push("corrected") }
    if listed != fits.first_items(3) { seen.push("another line") }
  }

  seen
}

test "the suggestions are those that the model gets by filling each blank by hand" (seed: u16) {
  set_time_limit(120s)
  _ = expect_blanks_by_hand(seed)
}

test "the nurseries with blanks have every reason to name a plant or leave it out" {
  set_time_limit(120s)
  var seen = List<Text>()
  for seed in 0..60 { seen.extend(expect_blanks_by_hand(u16(seed))) }
  for reason in ["more", "corrected", "suspect", "descendant", "another line"] {
    expect seen.count(each => each == reason) >= 3
  }
}
