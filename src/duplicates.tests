import ./fixtures { study_of, two_families }

test "a second sample matches despite a few errors, unless it's mostly blank" {
  var plants = two_families()
  expect of(study_of(plants).rows, 0, Standard {}).is_empty()
  plants.mislabel("B", "A")
  plants.mislabel("C", "A")
  plants.mislabel("D", "A")
  plants.misread("B", 0, 4)
  plants.misread("C", 0, 5)
  plants.misread("D", 0, 50, "-")
  expect of(study_of(plants).rows, 0, Standard {}) == [1]
}

test "the order of two values doesn't matter" {
  expect is_match([:pair(1, 2)], [:pair(2, 1)], Standard { error_rate: 0, min_markers: 1 })
}
