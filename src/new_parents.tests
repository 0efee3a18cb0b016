fn repairing(take repaired: List<Plant>) -> Proposal {
  Proposal {
    change: :swap(0, 1),
    repaired,
    conflicts_left: 0,
    errors_expected: 0,
    conflicts_after: 0,
  }
}

test "new parents around a suspect are kept only if each family that rejects it has one" {
  suspect = Standing { accusers: [[1], [2]], is_confirmed: false }
  found = [repairing(each([1], [1, 2])), repairing([2])]
  expect weigh_against_suspects(found, [suspect]) == found
  expect weigh_against_suspects([repairing([2]), repairing([3])], [suspect]) == [repairing([3])]
}
