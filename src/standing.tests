import random
import ./fixtures { pedigree_of, study_of, two_families }
import ./model { Model }
import ./nursery { Nursery }

fn names_where(plants: Nursery, is_wanted: fn(Standing) -> Bool) -> Text {
  names = pedigree_of(plants).names
  var wanted = List<Text>()
  for plant, standing in of_samples(study_of(plants), Standard {}) {
    if is_wanted(standing) { wanted.push(names[plant]) }
  }

  wanted.join(" ")
}

fn suspects(plants: Nursery) -> Text { names_where(plants, standing => standing.is_suspect()) }

fn unconfirmed(plants: Nursery) -> Text {
  names_where(plants, standing => not standing.is_confirmed)
}

fn with_grandchild() -> Nursery {
  var plants = two_families()
  plants.cross("Kid", "X1", "Y1")
  plants.founders("Stranger")
  plants
}

test "a sample that conflicts with both its parents and its offspring is a suspect" {
  var plants = with_grandchild()
  plants.mislabel("X1", "Stranger")
  expect suspects(plants) == "X1"
}

test "a plant with a wrong parent is confirmed by its offspring" {
  var plants = with_grandchild()
  plants.declare("X1", "A", "D")
  expect suspects(plants) == "" and unconfirmed(plants) == "Stranger"
}

test "one family isn't enough to make a suspect, however large" {
  var plants = with_grandchild()
  plants.mislabel("B", "Stranger")
  expect suspects(plants) == "" and unconfirmed(plants) == "A B X2 Stranger"
  plants.cross("Z", "D", "B")
  expect suspects(plants) == "B"
}

test "a quarter of a family can speak against a sample, but not a lone plant" {
  expect Votes { accusers: Set.of([0]) }.is_against()
  expect not Votes { accusers: Set.of([0]), supporters: Set.of([1]) }.is_against()
  expect Votes { accusers: Set.of([0, 1]), supporters: Set.of([2, 3, 4, 5, 6, 7]) }.is_against()
  expect not Votes {
    accusers: Set.of([0, 1]),
    supporters: Set.of([2, 3, 4, 5, 6, 7, 8]),
  }.is_against()
}

test "full siblings are one family, whichever parent each names first" {
  var plants = with_grandchild()
  plants.mislabel("B", "Stranger")
  plants.declare("X2", "B", "A")
  expect suspects(plants) == ""
}

test "a parent isn't accused for its mate's fault, on either side" {
  (first, second) = each(("A", "Stranger"), ("Stranger", "A"))
  var plants = with_grandchild()
  plants.declare("X2", first, second)
  expect names_where(plants, standing => standing.is_accused()) == "X2 Stranger"
}

test "a fixed line confirms itself and its parents, though it's silent about each alone" {
  var plants = Nursery()
  plants.founders("A B")
  plants.cross("Line", "A", "B", selfings: 30)
  expect unconfirmed(plants) == ""
}

test "one known parent is enough to confirm both samples" {
  (first, second) = each(("A", ""), ("", "A"))
  var plants = Nursery()
  plants.founders("A B")
  plants.cross("X", "A", "B")
  plants.declare("X", first, second)
  expect unconfirmed(plants) == "B"
}

test "missing calls confirm no sample" {
  (missing, expected) = each((90, ""), (91, "A B X"))
  var plants = Nursery()
  plants.founders("A B")
  plants.cross("X", "A", "B")
  plants.leave_unread("X", 0, Size(missing))
  expect unconfirmed(plants) == expected
}

test "grandparents that stand in for a parent aren't confirmed, since either may have given all" {
  var plants = Nursery()
  plants.founders("A B C")
  plants.cross("F1", "A", "B")
  plants.cross("X", "F1", "C")
  plants.withhold("F1")
  expect unconfirmed(plants) == "A B"
}

// Eight plants, among which selfed lines, backcrosses, absent samples and copies are all common.
fn close_relatives(seed: u16) -> Nursery {
  var rng = random.stream(seed, 0), plants = Nursery(seed, marker_count: 60, allele_count: 3)
  plants.founders("P0 P1 P2")
  for n in 3..8 {
    (first, second) = ("P{rng.below(n)}", "P{rng.below(n)}")
    selfings: Size = match rng.below(3) {
      0 => 0
      1 => 1
      else => 8
    }

    plants.cross("P{n}", first, second, selfings)
    if rng.chance(0.2) { plants.mislabel(first, "P{n}") }
    if rng.chance(0.1) { plants.declare("P{n}", first, "", selfings) }
  }

  for _ in 0..2 { plants.withhold("P{rng.below(8)}") }
  plants.leave_unread("P{rng.below(8)}", 0, rng.below(60))
  plants
}

test "a sample is confirmed by the crosses that could tell it from a stray, and by no others" (
  seed: u16,
) {
  plants = close_relatives(seed)
  (names, given) = (pedigree_of(plants).names, study_of(plants))
  plain = Model(plants.pedigree_file(), plants.marker_file())
  for plant, standing in of_samples(given, Standard {}) {
    witnesses = given.crosses.filter(cross => {
      (cross.child == plant or cross.first == [plant] or cross.second == [plant])
        and not Standard {}.is_in_conflict(given.evidence[cross.child])
        and plain.may_confirm(names[cross.child], names[plant])
    })

    if witnesses.is_empty() { expect not standing.is_confirmed }
    if witnesses.all(cross => cross.child == plant) {
      expect not standing.is_confirmed_by_offspring
    }

    if witnesses.any(cross => given.evidence[cross.child].both.agreed >= 10) {
      expect standing.is_confirmed or standing.is_accused()
    }

    // A cross that fits never counts against a sample.
    for child in standing.accusers.join([]) {
      expect Standard {}.is_in_conflict(given.evidence[child])
    }
  }
}

test "a sample has the same standing alone as among all" (seed: u16) {
  given = study_of(close_relatives(seed))
  for plant, standing in of_samples(given, Standard {}) {
    expect of_sample(given, Standard {}, plant) == standing
  }
}
