import ./fixtures { study_of, two_families }
import ./nursery { Nursery }

test "a marker is unreliable once it conflicts in three families" {
  var plants = two_families()
  plants.cross("Z", "A", "D")
  for name in ["X1", "X2", "Y1"] { plants.misread(name, 7, 8) }
  expect unreliable_markers(study_of(plants), Standard {}, 100, []).is_empty()

  plants.misread("Z", 7, 9)
  given = study_of(plants)
  expect conflicting_markers(given.rows, given.crosses[8]) == [7, 8]
  expect unreliable_markers(given, Standard {}, 100, [])
    == [MarkerRecord { marker: 7, checked: 3, conflicting: 3 }]

  plants.declare("Z", "B", "C")
  expect unreliable_markers(study_of(plants), Standard {}, 100, []).is_empty()
}

test "a marker is unreliable only if it conflicts in a fifth of the families that checked it" {
  expect MarkerRecord { marker: 0, checked: 15, conflicting: 3 }.is_unreliable()
  expect not MarkerRecord { marker: 0, checked: 16, conflicting: 3 }.is_unreliable()
}

test "a marker is failing if it conflicts in three families, and in more than half" {
  expect MarkerRecord { marker: 0, checked: 5, conflicting: 3 }.is_failing()
  expect not MarkerRecord { marker: 0, checked: 6, conflicting: 3 }.is_failing()
  expect not MarkerRecord { marker: 0, checked: 2, conflicting: 2 }.is_failing()
}

// Five markers fail in all of the six plants that were bred, and put them in conflict.
fn with_failing_markers() -> Nursery {
  var plants = two_families()
  plants.cross("Z1 Z2", "A", "D")
  for name in "X1 X2 Y1 Y2 Z1 Z2".words() { plants.misread(name, 0, 5) }
  plants
}

fn failing_count(plants: Nursery) -> Int {
  failing_markers(study_of(plants), Standard {}, 100).size
}

test "failing markers count only if more than half of the conflicting pedigrees would then fit" {
  var plants = with_failing_markers()
  plants.misread("X1", 10, 20)
  plants.misread("Y1", 20, 30)
  expect failing_count(plants) == 5
  plants.misread("Z1", 30, 40)
  expect failing_count(plants) == 0
}

test "a pedigree fits without the failing markers only if enough others are left" {
  (left, expected) = each((10, 5), (9, 0))
  var plants = with_failing_markers()
  plants.leave_unread("A", Size(5 + left), 100)
  expect failing_count(plants) == expected
}
