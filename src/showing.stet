// Whether a selfed line shows a parent, by having values that only that parent could have given.
import ./evidence { Evidence, is_agreement, is_all_read, marker_count }
import ./inheritance { Cross, Plant, Row }
import ./standards { Standard }

// This stops as soon as it has enough markers, which for a true line is early.
fn is_shown(rows: [Row], cross: Cross, own: [Plant], other: [Plant], allowance: Int) -> Bool {
  proved require (own == cross.first and other == cross.second)
    or (own == cross.second and other == cross.first)

  claim result == (showing_count(rows, cross, own, other, marker_count(rows, cross)) > allowance)

  var count = 0
  for marker in 0..rows[cross.child].size {
    invariant count == showing_count(rows, cross, own, other, marker)

    if count > allowance { return true }
    if inheritance.shows(rows, cross, own, other, marker) { count += 1 }
  }

  count > allowance
}

// Whether the line shows `parent`, which is one side of its cross.
pub fn is_parent_shown(
  standard: Standard,
  rows: [Row],
  cross: Cross,
  found: Evidence,
  parent: Plant,
) -> Bool {
  proved require found.is_for(rows, cross)

  claim if cross.first == [parent] {
    result == shows(standard, rows, cross, cross.first, cross.second)
  }

  claim if cross.first != [parent] {
    result == shows(standard, rows, cross, cross.second, cross.first)
  }

  prove found.both.size() == fully_read_count(rows, cross)
  allowance = standard.allowance(found.both.read())
  if cross.first == [parent] {
    is_shown(rows, cross, cross.first, cross.second, allowance)
  } else {
    is_shown(rows, cross, cross.second, cross.first, allowance)
  }
}

// ## What the claims mean

pub spec fn fully_read_count(rows: [Row], cross: Cross) -> Int {
  range_list(0, marker_count(rows, cross))
    .count(marker => is_all_read(rows, cross.child, cross.first, cross.second, marker))
}

// How many of the first `count` markers show the side `own`.
pub spec fn showing_count(
  rows: [Row],
  cross: Cross,
  own: [Plant],
  other: [Plant],
  count: Int,
) -> Int {
  range_list(0, count).count(marker => {
    is_agreement(rows, cross, marker)
      and inheritance.has_value_of_only(rows, cross.child, own, other, marker)
  })
}

// Whether more markers show the side `own` than reading errors would.
pub spec fn shows(
  standard: Standard,
  rows: [Row],
  cross: Cross,
  own: [Plant],
  other: [Plant],
) -> Bool {
  showing = showing_count(rows, cross, own, other, marker_count(rows, cross))
  standard.is_too_many(showing, fully_read_count(rows, cross))
}
