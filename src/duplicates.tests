import ./fixtures { study_of, two_families }

test "a second sample matches despite a few errors, unless it's mostly blank" {
  var plants = two_families()
  expect of(study_of(plants).rows, 0, Standard {}).is_empty()
  plants.mislabel("B", "A")
  plants.mislabel("C", "A")
  plants.mislabel("D", "A")
  plants.misread("B", 0, 4)
  plants.misread("C", 0, 5)
  plants.leave_unread("D", 0, 50)
  expect of(study_of(plants).rows, 0, Standard {}) == [1]
}

test "samples match whatever the order of a call's two values" {
  expect is_match([:pair(1, 2)], [:pair(2, 1)], Standard { error_rate: 0, min_markers: 1 })
}

test "a match with a plant of the same finding counts only against a parent that's blamed" {
  var plants = two_families()
  plants.mislabel("A", "X1")
  blamed: List<Plant> = if each(false, true) { [0] } else { [] }
  found = among(study_of(plants).rows, Standard {}, doubtful: [0], in_conflict: [4], blamed: blamed)
  expect found == blamed.map(plant => Duplicate { plant, matches: [4] })
}
