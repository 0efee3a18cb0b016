import ./fixtures { pedigree_of, study_of, two_families }
import ./nursery { Nursery }

fn names_where(plants: Nursery, is_wanted: fn(Standing) -> Bool) -> Text {
  names = pedigree_of(plants).names
  var wanted = List<Text>()
  for plant, standing in of_samples(study_of(plants), Standard {}) {
    if is_wanted(standing) { wanted.push(names[plant]) }
  }

  wanted.join(" ")
}

fn suspects(plants: Nursery) -> Text { names_where(plants, standing => standing.is_suspect()) }

fn unconfirmed(plants: Nursery) -> Text {
  names_where(plants, standing => not standing.is_confirmed)
}

fn with_grandchild() -> Nursery {
  var plants = two_families()
  plants.cross("Kid", "X1", "Y1")
  plants.founders("Stranger")
  plants
}

test "a sample that conflicts with both its parents and its offspring is a suspect" {
  var plants = with_grandchild()
  plants.mislabel("X1", "Stranger")
  expect suspects(plants) == "X1"
}

test "a plant with a wrong parent is confirmed by its offspring" {
  var plants = with_grandchild()
  plants.declare("X1", "A", "D")
  expect suspects(plants) == "" and unconfirmed(plants) == "Stranger"
}

test "one family isn't enough to make a suspect, however large" {
  var plants = with_grandchild()
  plants.mislabel("B", "Stranger")
  expect suspects(plants) == "" and unconfirmed(plants) == "A B X2 Stranger"
  plants.cross("Z", "D", "B")
  expect suspects(plants) == "B"
}

test "a quarter of a family can speak against a sample, but not a lone plant" {
  expect Votes { accusers: Set.of([0]) }.is_against()
  expect not Votes { accusers: Set.of([0]), supporters: Set.of([1]) }.is_against()
  expect Votes { accusers: Set.of([0, 1]), supporters: Set.of([2, 3, 4, 5, 6, 7]) }.is_against()
  expect not Votes {
    accusers: Set.of([0, 1]),
    supporters: Set.of([2, 3, 4, 5, 6, 7, 8]),
  }.is_against()
}
