import ./proposals { Proposal }

test "a new parent leaves a suspect in doubt only if it answers some of its families, and not all" {
  (repaired, strays): (List<Plant>, List<Plant>) = each(([1], [0]), ([1, 2], []))
  proposal = Proposal {
    change: :swap(0, 1),
    repaired,
    conflicts_left: 0,
    errors_expected: 0,
    conflicts_after: 0,
  }

  suspect = Standing { accusers: [[1], [2]], is_confirmed: false }
  replacement = Replacement { proposal, parent: 0, standing: none }
  expect strays_despite_new_parent(replacement, [suspect]) == strays
}
