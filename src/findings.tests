import ./fixtures { advice_of, pedigree_of, two_families }
import ./nursery { Nursery }

// Each finding's title and details, one to a line, without the numbers of conflicts.
fn found(plants: Nursery) -> Text {
  all(pedigree_of(plants), advice_of(plants))
    .flat_map(finding => [finding.title] + finding.details)
    .map(line => line.cut_text(" Total conflicts").0)
    .join("\n")
}

test "two swaps are explained in turn, the larger first" {
  var plants = two_families()
  plants.cross("Z1 Z2", "A", "D")
  plants.exchange("B", "C")
  plants.exchange("X1", "Z1")
  expect found(plants) == """
    Exchanged samples
    In conflict: X2, Y1 and Y2.
    Exchange the samples of B and C.
    Exchanged samples
    In conflict: X1 and Z1.
    Exchange the samples of X1 and Z1.
    """
}

test "three samples in a ring take two swaps" {
  var plants = two_families()
  plants.cross("Z1 Z2", "A", "D")
  plants.exchange("X1", "Y1")
  plants.exchange("Y1", "Z1")
  suggested = advice_of(plants)
  expect suggested.explanations.size == 2 and suggested.corrected.total_conflicts() == 0
}

test "swaps that the markers can't tell apart are all listed" {
  var plants = two_families()
  plants.exchange("X1", "Y1")
  plants.exchange("X2", "Y2")
  plants.cross("X3", "A", "B")
  plants.cross("Y3", "C", "D")
  expect found(plants) == """
    Exchanged samples
    In conflict: X1 and Y1.
    The markers allow any one of these. The first fits best.
    - Exchange the samples of X1 and Y1.
    - Exchange the samples of X1 and Y2.
    - Exchange the samples of X2 and Y1.
    Exchanged samples
    In conflict: X2 and Y2.
    Exchange the samples of X2 and Y2.
    """
}
