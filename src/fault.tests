import ./inheritance { Call, Plant }

// The calls of a child, its declared parent, that parent's mate, and a candidate for its place.
type Marker =
  | fits_both
  | cleared
  | cleared_without_mate
  | still_conflicts
  | newly_conflicts
  | conflict_unread
  | fit_unread

table Marker.calls(self) -> Str {
  :fits_both            => "AB AA BB AA"
  :cleared              => "AB CC BB AA"
  :cleared_without_mate => "AB CC -- AA"
  :still_conflicts      => "AB CC BB CC"
  :newly_conflicts      => "AB AA BB CC"
  :conflict_unread      => "AB CC BB --"
  :fit_unread           => "AB AA BB --"
}

fn rows_of(runs: [(Str, Size)]) -> List<Row> {
  markers = runs.flat_map(((letters, count)) => {
    calls = letters.words().map(word => {
      if word == "--" { Call.missing } else { Call.pair(word[0], word[1]) }
    })

    List.filled(count, calls)
  })

  List.filled_by(4, plant => Frozen.of(markers.map(calls => calls[plant])))
}

// Each case is tried with the parent on either side.
fn is_repaired(runs: [(Marker, Size)]) -> Bool {
  rows = rows_of(runs.map(((marker, count)) => (marker.calls(), count)))
  answers = [(Plant(1), Plant(2)), (2, 1)].map(((first, second)) => {
    cross = Cross { child: 0, first: [first], second: [second], is_selfed: false }
    expect Standard {}.is_in_conflict(evidence.gather(rows, cross))
    Fault(rows, cross, Standard {}).is_repaired_by(rows, cross.exchanged(1, 3))
  })

  expect answers[0] == answers[1]
  answers[0]
}

test "a repair needs ten agreeing markers, even if it leaves no conflict" {
  expect is_repaired([(:cleared, 5), (:fits_both, 5), (:fit_unread, 50)])
  expect not is_repaired([(:cleared, 5), (:fits_both, 4), (:fit_unread, 50)])
}

test "a parent that was ruled out alone is replaced by one that agrees alone, at ten markers" {
  expect is_repaired([(:cleared_without_mate, 10)])
  expect not is_repaired([(:cleared_without_mate, 9)])
}

test "a cross that was ruled out isn't repaired by agreeing with one parent" {
  expect not is_repaired([(:cleared, 9), (:cleared_without_mate, 50)])
  expect is_repaired([(:cleared, 10), (:cleared_without_mate, 50)])
}

test "more than half of the conflicts have to become agreements" {
  expect is_repaired([(:cleared, 6), (:conflict_unread, 5), (:fits_both, 20)])
  expect not is_repaired([(:cleared, 5), (:conflict_unread, 5), (:fits_both, 20)])
}

test "a repair may leave as many conflicts as reading errors explain, and no more" {
  left = each(Marker.still_conflicts, Marker.newly_conflicts)
  expect is_repaired([(:cleared, 96), (left, 4)])
  expect not is_repaired([(:cleared, 95), (left, 5)])
}

test "a marker isn't cleared if the side that conflicted now agrees, but the cross doesn't" {
  (moved, cleared) = each((Size(1), Size(1)), (0, 2))
  rows = rows_of([
    ("AB CC -- AA", moved),
    ("AA CC -- AA", cleared),
    ("AA CC -- --", 1),
    ("AA AA -- AA", 10),
  ])

  // Both sides change, as they do when a plant is an ancestor on each.
  before = Cross { child: 0, first: [1], second: [1, 2], is_selfed: false }
  after = Cross { ..before, first: [3], second: [3] }
  expect Fault(rows, before, Standard {}).is_repaired_by(rows, after) == (moved == 0)
}
