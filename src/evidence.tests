import ./inheritance { Call }

// The calls of a child and its two parents at one marker.
pub type Marker =
  | agreeing
  | conflicting
  | child_missing
  | one_parent_missing
  | conflicts_with_one
  | like_first
  | like_second
  | like_second_alone
  | half_from_second

fn Marker.calls(self) -> List<Call> {
  match self {
    :agreeing => [:pair(0, 1), :pair(0, 0), :pair(1, 1)]
    :conflicting => [:pair(0, 1), :pair(0, 0), :pair(0, 0)]
    :child_missing => [:missing, :pair(0, 0), :pair(1, 1)]
    :one_parent_missing => [:pair(0, 1), :pair(0, 0), :missing]
    :conflicts_with_one => [:pair(1, 1), :pair(0, 0), :missing]
    :like_first => [:pair(0, 0), :pair(0, 0), :pair(1, 1)]
    :like_second => [:pair(1, 1), :pair(0, 0), :pair(1, 1)]
    :like_second_alone => [:pair(1, 1), :missing, :pair(1, 1)]
    :half_from_second => [:pair(1, 2), :pair(0, 0), :pair(1, 1)]
  }
}

pub fn rows_of(runs: [(Marker, Size)]) -> List<Row> {
  markers = runs.flat_map(((marker, count)) => List.filled(count, marker))
  List.filled_by(3, plant => Frozen.of(markers.map(marker => marker.calls()[plant])))
}

pub fn hybrid() -> Cross {
  Cross { child: 0, first: [1], second: [2], is_selfed: false }
}

pub fn line() -> Cross { Cross { ..hybrid(), is_selfed: true } }

test "each comparison has its own tally" {
  kinds = [Marker.agreeing, :conflicting, :child_missing, :one_parent_missing, :conflicts_with_one]
  expect gather(rows_of(kinds.map(marker => (marker, Size(2)))), hybrid()) == Evidence {
    first: Tally { agreed: 6, conflicts: 2 },
    second: Tally { agreed: 4 },
    both: Tally { agreed: 2, conflicts: 2 },
    conflicts: 4,
  }
}
