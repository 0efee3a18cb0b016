import ./inheritance { Call }

// The calls of a child and its two parents at one marker.
type Marker =
  | agreeing
  | conflicting
  | child_missing
  | one_parent_missing
  | conflicts_with_one
  | like_first
  | like_second
  | like_second_alone
  | half_from_second

fn Marker.calls(self) -> List<Call> {
  match self {
    :agreeing => [:pair(0, 1), :pair(0, 0), :pair(1, 1)]
    :conflicting => [:pair(0, 1), :pair(0, 0), :pair(0, 0)]
    :child_missing => [:missing, :pair(0, 0), :pair(1, 1)]
    :one_parent_missing => [:pair(0, 1), :pair(0, 0), :missing]
    :conflicts_with_one => [:pair(1, 1), :pair(0, 0), :missing]
    :like_first => [:pair(0, 0), :pair(0, 0), :pair(1, 1)]
    :like_second => [:pair(1, 1), :pair(0, 0), :pair(1, 1)]
    :like_second_alone => [:pair(1, 1), :missing, :pair(1, 1)]
    :half_from_second => [:pair(1, 2), :pair(0, 0), :pair(1, 1)]
  }
}

fn rows_of(runs: [(Marker, Size)]) -> List<Row> {
  markers = runs.flat_map(((marker, count)) => List.filled(count, marker))
  List.filled_by(3, plant => Frozen.of(markers.map(marker => marker.calls()[plant])))
}

fn hybrid() -> Cross {
  Cross { child: 0, first: [1], second: [2], is_selfed: false }
}

fn line() -> Cross { Cross { ..hybrid(), is_selfed: true } }

// Each case is tried with the parents in both orders.
fn verdict_of(runs: [(Marker, Size)], cross: Cross = hybrid()) -> Verdict {
  rows = rows_of(runs)
  reversed = Cross { ..cross, first: cross.second, second: cross.first }
  verdict = Standard {}.verdict(rows, cross, gather(rows, cross))
  expect Standard {}.verdict(rows, reversed, gather(rows, reversed)) == verdict
  verdict
}

test "each comparison has its own tally" {
  kinds = [Marker.agreeing, :conflicting, :child_missing, :one_parent_missing, :conflicts_with_one]
  expect gather(rows_of(kinds.map(marker => (marker, Size(2)))), hybrid()) == Evidence {
    first: Tally { agreed: 6, conflicts: 2 },
    second: Tally { agreed: 4 },
    both: Tally { agreed: 2, conflicts: 2 },
    conflicts: 4,
  }
}

test "a selfed line's fixed markers are silent about each parent, and agree with the two" {
  runs: List<(Marker, Size)> = [(:like_first, 6), (:like_second, 6)]
  expect gather(rows_of(runs), line()) == Evidence {
    first: Tally { silent: 12 },
    second: Tally { silent: 12 },
    both: Tally { agreed: 12 },
  }

  expect verdict_of(runs, line()) == :consistent
}

test "a cross needs ten agreeing markers" {
  expect verdict_of([(:agreeing, 10)]) == :consistent
  expect verdict_of([(:agreeing, 9), (:conflicting, 1)]) == :unproven
  expect verdict_of([]) == :unproven
}

test "the allowance for reading errors is a smaller share of more markers" {
  expect verdict_of([(:agreeing, 10), (:conflicting, 1)]) == :reading_errors
  expect verdict_of([(:agreeing, 10), (:conflicting, 2)]) == :in_conflict
  expect verdict_of([(:agreeing, 96), (:conflicting, 4)]) == :reading_errors
  expect verdict_of([(:agreeing, 95), (:conflicting, 5)]) == :in_conflict
  expect Standard {}.allowance(1000) == 19 and Standard {}.allowance(10_000) == 130
  expect Standard { error_rate: 0 }.allowance(1000) == 0
}

test "the allowance is rounded only once" {
  // 3.44 errors are expected in 344 markers, and three standard deviations make that 9.004.
  expect Standard {}.allowance(343) == 8 and Standard {}.allowance(344) == 9
}

test "missing calls neither confirm a cross nor dilute its conflicts" {
  gap = each(Marker.child_missing, Marker.one_parent_missing)
  expect verdict_of([(:agreeing, 9), (gap, 1000)]) == :unproven
  expect verdict_of([(:agreeing, 20), (:conflicting, 5), (gap, 1000)]) == :in_conflict
}

test "one parent can be ruled out where the other wasn't read" {
  expect verdict_of([(:agreeing, 20), (:conflicts_with_one, 5)]) == :in_conflict
}

test "several plants on a side confirm nothing, with or without reading errors" {
  cross = Cross { ..hybrid(), first: [1, 2] }
  expect verdict_of([(:agreeing, 100), (:conflicting, Size(each(0, 4)))], cross) == :unproven
  expect verdict_of([(:agreeing, 100), (:conflicting, 5)], cross) == :in_conflict
}

test "a line shows a parent at more markers than the allowance for those read in all three" {
  expect verdict_of([(:like_first, 12)], line()) == :unproven
  expect verdict_of([(:like_first, 96), (:like_second, 4)], line()) == :unproven
  expect verdict_of([(:like_first, 95), (:like_second, 5)], line()) == :consistent
  gap = each(Marker.child_missing, Marker.one_parent_missing)
  expect verdict_of([(:like_first, 95), (:like_second, 5), (gap, 1000)], line()) == :consistent
}

test "a marker that conflicts, or that one parent lacks, shows neither" {
  marker = each(Marker.half_from_second, Marker.like_second_alone)
  expect verdict_of([(:like_first, 96), (:like_second, 4), (marker, 4)], line()) == :unproven
}
