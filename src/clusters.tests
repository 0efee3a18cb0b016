test "a cross is put down to one suspect only, and a suspect needs two families of its own" {
  standings = [
    Standing { accusers: [[5], [4], [3]], is_confirmed: false },
    Standing { accusers: [[5], [6]], is_confirmed: false },
  ]
  var open = Set.of([Plant(3), 4, 5, 6])
  expect around_samples(standings, edit open) == [SampleCluster { plants: [3, 4, 5], samples: [0] }]
  expect open.keys() == [6]
}
