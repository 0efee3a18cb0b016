import ./fixtures { study_of, two_families }

test "a marker is unreliable once it conflicts in three families" {
  var plants = two_families()
  plants.cross("Z", "A", "D")
  for name in ["X1", "X2", "Y1"] { plants.misread(name, 7, 8) }
  expect unreliable_markers(study_of(plants), Standard {}, 100).is_empty()

  plants.misread("Z", 7, 9)
  given = study_of(plants)
  expect conflicting_markers(given.rows, given.crosses[8]) == [7, 8]
  expect unreliable_markers(given, Standard {}, 100)
    == [MarkerRecord { marker: 7, checked: 3, conflicting: 3 }]

  plants.declare("Z", "B", "C")
  expect unreliable_markers(study_of(plants), Standard {}, 100).is_empty()
}

test "and in a fifth of those that checked it" {
  expect MarkerRecord { marker: 0, checked: 15, conflicting: 3 }.is_unreliable()
  expect not MarkerRecord { marker: 0, checked: 16, conflicting: 3 }.is_unreliable()
}
