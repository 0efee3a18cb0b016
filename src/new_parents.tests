test "a new parent leaves a suspect in doubt only if it answers some of its families, and not all" {
  (repaired, suspects): (List<Plant>, List<Plant>) = each(([1], [0]), ([1, 2], []))
  other = Proposal {
    change: :swap(0, 1),
    repaired: [2],
    conflicts_left: 0,
    errors_expected: 0,
    conflicts_after: 0,
  }

  suspect = Standing { accusers: [[1], [2]], is_confirmed: false }
  weighed = weigh_against_suspects([Proposal { ..other, repaired }, other], [suspect])
  expect weighed[0].suspects == suspects
}
