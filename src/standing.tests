import ./fixtures { pedigree_of, study_of, two_families }
import ./nursery { Nursery }

fn names_where(plants: Nursery, is_wanted: fn(Standing) -> Bool) -> Text {
  names = pedigree_of(plants).names
  var wanted = List<Text>()
  for plant, standing in of_samples(study_of(plants), Standard {}) {
    if is_wanted(standing) { wanted.push(names[plant]) }
  }

  wanted.join(" ")
}

fn suspects(plants: Nursery) -> Text { names_where(plants, standing => standing.is_suspect()) }

fn unconfirmed(plants: Nursery) -> Text {
  names_where(plants, standing => not standing.is_confirmed)
}

fn with_grandchild() -> Nursery {
  var plants = two_families()
  plants.cross("Kid", "X1", "Y1")
  plants.founders("Stranger")
  plants
}

test "a sample that conflicts with both its parents and its offspring is a suspect" {
  var plants = with_grandchild()
  plants.mislabel("X1", "Stranger")
  expect suspects(plants) == "X1"
}

test "a plant with a wrong parent is confirmed by its offspring" {
  var plants = with_grandchild()
  plants.declare("X1", "A", "D")
  expect suspects(plants) == "" and unconfirmed(plants) == "Stranger"
}

test "one family isn't enough to make a suspect, however large" {
  var plants = with_grandchild()
  plants.mislabel("B", "Stranger")
  expect suspects(plants) == "" and unconfirmed(plants) == "A B X2 Stranger"
  plants.cross("Z", "D", "B")
  expect suspects(plants) == "B"
}

test "a quarter of a family can speak against a sample, but not a lone plant" {
  expect Votes { accusers: Set.of([0]) }.is_against()
  expect not Votes { accusers: Set.of([0]), supporters: Set.of([1]) }.is_against()
  expect Votes { accusers: Set.of([0, 1]), supporters: Set.of([2, 3, 4, 5, 6, 7]) }.is_against()
  expect not Votes {
    accusers: Set.of([0, 1]),
    supporters: Set.of([2, 3, 4, 5, 6, 7, 8]),
  }.is_against()
}

test "full siblings are one family, whichever parent each names first" {
  var plants = with_grandchild()
  plants.mislabel("B", "Stranger")
  plants.declare("X2", "B", "A")
  expect suspects(plants) == ""
}

test "a parent isn't accused for its mate's fault, on either side" {
  (first, second) = each(("A", "Stranger"), ("Stranger", "A"))
  var plants = with_grandchild()
  plants.declare("X2", first, second)
  expect names_where(plants, standing => standing.is_accused()) == "X2 Stranger"
}

test "a fixed line confirms itself and its parents, though it's silent about each alone" {
  var plants = Nursery()
  plants.founders("A B")
  plants.cross("Line", "A", "B", selfings: 30)
  expect unconfirmed(plants) == ""
}

test "one known parent is enough to confirm both samples" {
  (first, second) = each(("A", ""), ("", "A"))
  var plants = Nursery()
  plants.founders("A B")
  plants.cross("X", "A", "B")
  plants.declare("X", first, second)
  expect unconfirmed(plants) == "B"
}

test "missing calls confirm no sample" {
  (missing, expected) = each((90, ""), (91, "A B X"))
  var plants = Nursery()
  plants.founders("A B")
  plants.cross("X", "A", "B")
  plants.misread("X", 0, Size(missing), "-")
  expect unconfirmed(plants) == expected
}

test "grandparents that stand in for a parent aren't confirmed, since either may have given all" {
  var plants = Nursery()
  plants.founders("A B C")
  plants.cross("F1", "A", "B")
  plants.cross("X", "F1", "C")
  plants.withhold("F1")
  expect unconfirmed(plants) == "A B"
}
