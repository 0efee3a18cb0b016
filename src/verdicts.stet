// The verdict on one cross, and why it may lack evidence.
import ./evidence { Evidence, marker_count, outcome_count }
import ./inheritance { Against, Cross, Plant, Row }
import ./showing { fully_read_count, showing_count, shows }
import ./standards { Standard }

pub table Verdict | text: Str {
  consistent      | "consistent"
  reading_errors  | "reading errors"
  in_conflict     | "in conflict"
  unproven        | "not enough evidence"
}

// Why the markers don't confirm a cross that isn't in conflict.
pub type Shortfall =
  | few_markers
  | stand_ins             // Several ancestors have so many values that nearly any sample fits.
  | unshown(List<Plant>)  // A line with nothing of these parents would conflict nowhere either.

pub fn shortfall(standard: Standard, rows: [Row], cross: Cross, found: Evidence) -> Shortfall? {
  proved require found.is_for(rows, cross)

  claim (result is none)
    == (found.both.agreed >= standard.min_markers and is_telling(standard, rows, cross))

  if found.both.agreed < standard.min_markers { return :few_markers }
  ([first], [second]) = (cross.first, cross.second) else return :stand_ins
  if not cross.is_selfed or first == second { return none }

  var unshown = List<Plant>()
  if not showing.is_parent_shown(standard, rows, cross, found, first) { unshown.push(first) }
  if not showing.is_parent_shown(standard, rows, cross, found, second) { unshown.push(second) }
  if unshown.is_empty() { none } else { :unshown(unshown.sorted()) }
}

pub fn of_cross(standard: Standard, rows: [Row], cross: Cross, found: Evidence) -> Verdict {
  proved require found.is_for(rows, cross)

  spec is_enough = found.both.agreed >= standard.min_markers and is_telling(standard, rows, cross)
  claim if result is :consistent | :reading_errors { is_enough }
  claim if result is :consistent { found.conflicts == 0 }
  claim if result is :reading_errors { found.conflicts > 0 }
  claim (result is :in_conflict) == standard.condemns(found)
  claim if result is :unproven { not is_enough }

  if standard.is_in_conflict(found) {
    :in_conflict
  } else if shortfall(standard, rows, cross, found) is not none {
    :unproven
  } else if found.conflicts > 0 {
    :reading_errors
  } else {
    :consistent
  }
}

// ## What the claims mean

// Whether the child is selfed from a cross of two different sides, and doesn't show both.
spec fn may_have_failed(standard: Standard, rows: [Row], cross: Cross) -> Bool {
  Cross { first, second, .. } = cross
  cross.is_selfed
    and first != second
    and not (shows(standard, rows, cross, first, second)
      and shows(standard, rows, cross, second, first))
}

// Whether markers that agree are enough to confirm this cross.
pub spec fn is_telling(standard: Standard, rows: [Row], cross: Cross) -> Bool {
  cross.first.size == 1 and cross.second.size == 1 and not may_have_failed(standard, rows, cross)
}

// Where no marker breaks the rule of inheritance, the pedigree is never accused of anything, and
// it's confirmed as soon as enough markers were read, if they're telling.
pub proof fn true_pedigree_is_never_accused(
  rows: [Row],
  cross: Cross,
  found: Evidence,
  standard: Standard,
) {
  require found.is_for(rows, cross)
  require every marker in 0..marker_count(rows, cross) {
    not inheritance.is_conflict(rows, cross, marker)
  }

  spec fully_read = fully_read_count(rows, cross)
  spec is_enough = fully_read >= standard.min_markers and is_telling(standard, rows, cross)
  claim if of_cross(standard, rows, cross, found) returns verdict {
    if is_enough { verdict is :consistent } else { verdict is :unproven }
  }

  prove every against: Against {
    outcome_count(rows, cross, against, :conflicts, marker_count(rows, cross)) == 0
  }

  prove found.conflicts == 0
  prove found.both.agreed == fully_read
}

// Which parent is written first changes neither the verdict nor the numbers beside it.
pub proof fn parents_order_is_ignored(
  rows: [Row],
  cross: Cross,
  found: Evidence,
  reversed: Evidence,
  standard: Standard,
) {
  spec other = Cross { ..cross, first: cross.second, second: cross.first }

  require found.is_for(rows, cross), reversed.is_for(rows, other)

  claim reversed == Evidence { ..found, first: found.second, second: found.first }
  claim if of_cross(standard, rows, cross, found) returns one {
    if of_cross(standard, rows, other, reversed) returns same { one == same }
  }

  prove every marker: Int {
    inheritance.is_conflict(rows, cross, marker) == inheritance.is_conflict(rows, other, marker)
      and inheritance.outcome_at(rows, cross, :first, marker)
        == inheritance.outcome_at(rows, other, :second, marker)
      and inheritance.outcome_at(rows, cross, :second, marker)
        == inheritance.outcome_at(rows, other, :first, marker)
      and inheritance.outcome_at(rows, cross, :both, marker)
        == inheritance.outcome_at(rows, other, :both, marker)
  }

  prove fully_read_count(rows, cross) == fully_read_count(rows, other)
  prove every own: [Plant], rest: [Plant], count: Int {
    showing_count(rows, cross, own, rest, count) == showing_count(rows, other, own, rest, count)
  }
}

// A line that has no value but its mother's may come from a failed cross, and is never confirmed.
pub proof fn copy_of_a_parent_is_never_confirmed(
  rows: [Row],
  cross: Cross,
  found: Evidence,
  standard: Standard,
  mother: [Plant],
) {
  require found.is_for(rows, cross), cross.is_selfed, cross.first != cross.second
  require mother == cross.first or mother == cross.second
  require every marker: Int {
    if inheritance.call_at(rows, cross.child, marker) is :pair(a, b) {
      inheritance.could_give(rows, mother, marker, a)
        and inheritance.could_give(rows, mother, marker, b)
    }
  }

  claim if of_cross(standard, rows, cross, found) returns verdict {
    verdict is :unproven | :in_conflict
  }

  spec father = if mother == cross.first { cross.second } else { cross.first }
  prove showing_count(rows, cross, father, mother, marker_count(rows, cross)) == 0
}
