import ./evidence { Marker, Tally, hybrid, line, rows_of }

// Each case is tried with the parents in both orders.
fn verdict_of(runs: [(Marker, Size)], cross: Cross = hybrid()) -> Verdict {
  rows = rows_of(runs)
  reversed = Cross { ..cross, first: cross.second, second: cross.first }
  verdict = of_cross(Standard {}, rows, cross, evidence.gather(rows, cross))
  expect of_cross(Standard {}, rows, reversed, evidence.gather(rows, reversed)) == verdict
  verdict
}

test "a selfed line's fixed markers are silent about each parent, and agree with the two" {
  runs: List<(Marker, Size)> = [(:like_first, 6), (:like_second, 6)]
  expect evidence.gather(rows_of(runs), line()) == Evidence {
    first: Tally { silent: 12 },
    second: Tally { silent: 12 },
    both: Tally { agreed: 12 },
  }

  expect verdict_of(runs, line()) == :consistent
}

test "a cross needs ten agreeing markers" {
  expect verdict_of([(:agreeing, 10)]) == :consistent
  expect verdict_of([(:agreeing, 9), (:conflicting, 1)]) == :unproven
  expect verdict_of([]) == :unproven
}

test "the allowance for reading errors is a smaller share of more markers" {
  expect verdict_of([(:agreeing, 10), (:conflicting, 1)]) == :reading_errors
  expect verdict_of([(:agreeing, 10), (:conflicting, 2)]) == :in_conflict
  expect verdict_of([(:agreeing, 96), (:conflicting, 4)]) == :reading_errors
  expect verdict_of([(:agreeing, 95), (:conflicting, 5)]) == :in_conflict
}

test "missing calls neither confirm a cross nor dilute its conflicts" {
  gap = each(Marker.child_missing, Marker.one_parent_missing)
  expect verdict_of([(:agreeing, 9), (gap, 1000)]) == :unproven
  expect verdict_of([(:agreeing, 20), (:conflicting, 5), (gap, 1000)]) == :in_conflict
}

test "one parent can be ruled out where the other wasn't read" {
  expect verdict_of([(:agreeing, 20), (:conflicts_with_one, 5)]) == :in_conflict
}

test "several plants on a side confirm nothing, with or without reading errors" {
  cross = Cross { ..hybrid(), first: [1, 2] }
  expect verdict_of([(:agreeing, 100), (:conflicting, Size(each(0, 4)))], cross) == :unproven
  expect verdict_of([(:agreeing, 100), (:conflicting, 5)], cross) == :in_conflict
}

test "a line shows a parent at more markers than the allowance for those read in all three" {
  expect verdict_of([(:like_first, 12)], line()) == :unproven
  expect verdict_of([(:like_first, 96), (:like_second, 4)], line()) == :unproven
  expect verdict_of([(:like_first, 95), (:like_second, 5)], line()) == :consistent
  gap = each(Marker.child_missing, Marker.one_parent_missing)
  expect verdict_of([(:like_first, 95), (:like_second, 5), (gap, 1000)], line()) == :consistent
}

test "a marker that conflicts, or that one parent lacks, shows neither" {
  marker = each(Marker.half_from_second, Marker.like_second_alone)
  expect verdict_of([(:like_first, 96), (:like_second, 4), (marker, 4)], line()) == :unproven
}
