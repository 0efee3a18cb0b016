import ./fixtures { study_of }
import ./nursery { Nursery }

const sampled: List<Text> = ["A", "B", "C", "Line", "Kid", "Selfed"]

fn three_generations() -> Nursery {
  var plants = Nursery()
  plants.founders("A B C")
  plants.cross("F1", "A", "B")
  plants.cross("Line", "F1", "F1", selfings: 3)
  plants.cross("Kid", "F1", "C")
  plants.cross("Selfed", "Kid", "Kid")
  plants.withhold("F1")
  plants
}

test "true pedigrees have no conflicts" {
  expect study_of(three_generations()).total_conflicts() == 0
}

test "a swap gives the evidence that exchanging the two rows in the file would" {
  (a, b) = (each(0..6), each(0..6))
  var plants = three_generations()
  before = study_of(plants)
  plants.exchange(sampled[a], sampled[b])
  expect before.swapped(a, b).evidence == study_of(plants).evidence
}

test "a new parent gives the evidence that declaring it would, through an unsampled plant too" {
  var plants = three_generations()
  before = study_of(plants)
  plants.declare("F1", "A", "C")
  change = Change.reparent([6], Substitute { from: 1, to: 2, role: :parent })
  expect before.after(change).evidence == study_of(plants).evidence
}
