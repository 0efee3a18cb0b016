// The rule of inheritance at one marker: a plant has one value from each side of its cross.

// Plants are numbered with the sampled ones first, so that a plant's number is its row of calls.
pub type Plant = Size

// One of a marker's values. Only whether two are equal matters.
pub type Allele = u32

// What the laboratory read for one sample at one marker.
pub type Call = missing | pair(Allele, Allele)

// Whether both were read, and have the same two values in either order.
pub fn Call.is_same_as(self, other: Call) -> Bool {
  claim result == agree(self, other)

  (:pair(a, b), :pair(x, y)) = (self, other) else return false
  (a == x and b == y) or (a == y and b == x)
}

// A sample's calls, one for each marker. They're shared, so that trying out a swap copies none.
pub type Row = Frozen<List<Call>>

// The sampled plants that one of a child's values has to come from. That's the parent if it has a
// sample, and otherwise the parent's nearest sampled ancestors. It's empty if they aren't known.
pub type Side = List<Plant>

// If `is_selfed`, the child isn't the first plant of the cross, but descends from it by selfing.
// If that first plant is named but has no sample, it's `via`, and the sides are its parents.
pub data Cross { child: Plant, first: Side, second: Side, is_selfed: Bool, via: Plant? = none }

pub fn Cross.involves(self, plant: Plant) -> Bool {
  @child == plant or @first.has(plant) or @second.has(plant)
}

// The plants on either side, each once, in an order that doesn't depend on which side is first.
pub fn Cross.parents(self) -> List<Plant> { Set.of(@first + @second).keys().sorted() }

// The cross with `a` in place of `b`, and `b` in place of `a`.
pub fn Cross.exchanged(self, a: Plant, b: Plant) -> Cross {
  Cross {
    child: exchange(@child, a, b),
    first: @first.map(plant => exchange(plant, a, b)),
    second: @second.map(plant => exchange(plant, a, b)),
    is_selfed: @is_selfed,
    via: @via,
  }
}

fn exchange(plant: Plant, a: Plant, b: Plant) -> Plant {
  if plant == a { b } else if plant == b { a } else { plant }
}

pub type Outcome =
  | agrees
  | conflicts
  | silent  // The calls were read, but no call of the parent's could have conflicted.
  | unread

// The child compared with each side alone, and with both together.
pub data Comparison { first: Outcome, second: Outcome, both: Outcome }

pub fn Comparison.has_conflict(self) -> Bool {
  @first is :conflicts or @second is :conflicts or @both is :conflicts
}

// Which of a child's two values a side could have passed on.
data Supply { has_a: Bool, has_b: Bool }

// Returns none unless every plant on this side was read at the marker.
fn supply(rows: [Row], side: [Plant], marker: Size, a: Allele, b: Allele) -> Supply? {
  claim (result is not none) == is_read(rows, side, marker)
  claim if result is some(found) {
    found.has_a == carries(rows, side, marker, a) and found.has_b == carries(rows, side, marker, b)
  }

  if side.is_empty() { return none }
  var has_a = false, has_b = false
  for plant in side {
    :pair(x, y) = rows[plant][marker] else return none
    if x == a or y == a { has_a = true }
    if x == b or y == b { has_b = true }
  }

  Supply { has_a, has_b }
}

fn one_side(side: Supply?, may_have_lost_a_value: Bool) -> Outcome {
  found = side else return :unread
  if may_have_lost_a_value { return :silent }
  if found.has_a or found.has_b { :agrees } else { :conflicts }
}

fn both_sides(first: Supply?, second: Supply?, may_have_lost_a_value: Bool) -> Outcome {
  (some(one), some(other)) = (first, second) else return :unread
  fits = if may_have_lost_a_value {
    one.has_a or other.has_a
  } else {
    (one.has_a and other.has_b) or (one.has_b and other.has_a)
  }

  if fits { :agrees } else { :conflicts }
}

pub fn compare(rows: [Row], cross: Cross, marker: Size) -> Comparison {
  claim result.has_conflict() == is_conflict(rows, cross, marker)
  claim result.is_at(rows, cross, marker)

  // A comparison counts, either way, only if every plant in it was read.
  spec has_child = call_at(rows, cross.child, marker) is not :missing
  spec has_first = has_child and is_read(rows, cross.first, marker)
  spec has_second = has_child and is_read(rows, cross.second, marker)
  claim (result.first is not :unread) == has_first
  claim (result.second is not :unread) == has_second
  claim (result.both is not :unread) == (has_first and has_second)
  claim (result.both is :agrees) == (has_first and has_second and not result.has_conflict())

  :pair(a, b) = rows[cross.child][marker]
    else return Comparison { first: :unread, second: :unread, both: :unread }

  // Selfing can replace the value from one side with a second copy of the value from the other.
  may_have_lost_a_value = cross.is_selfed and a == b
  first = supply(rows, cross.first, marker, a, b)
  second = supply(rows, cross.second, marker, a, b)
  Comparison {
    first: one_side(first, may_have_lost_a_value),
    second: one_side(second, may_have_lost_a_value),
    both: both_sides(first, second, may_have_lost_a_value),
  }
}

// Whether the marker agrees with both sides, and the child has a value there that only `own` has.
pub fn shows(rows: [Row], cross: Cross, own: [Plant], other: [Plant], marker: Size) -> Bool {
  :pair(a, b) = rows[cross.child][marker] else return false
  ours = supply(rows, own, marker, a, b) else return false
  theirs = supply(rows, other, marker, a, b) else return false
  ((ours.has_a and not theirs.has_a) or (ours.has_b and not theirs.has_b))
    and compare(rows, cross, marker).both is :agrees
}

// ## What the claims mean

// Whether both were read, and have the same two values.
pub spec fn agree(one: Call, other: Call) -> Bool {
  one is :pair(a, b) and other is :pair(x, y) and min(a, b) == min(x, y) and max(a, b) == max(x, y)
}

pub spec fn call_at(rows: [Row], plant: Int, marker: Int) -> Call {
  if 0 <= plant < rows.size and 0 <= marker < rows[plant].size {
    rows[plant][marker]
  } else {
    :missing
  }
}

pub spec fn is_read(rows: [Row], side: [Plant], marker: Int) -> Bool {
  side.size > 0 and every plant in side { call_at(rows, plant, marker) is not :missing }
}

pub spec fn carries(rows: [Row], side: [Plant], marker: Int, value: Allele) -> Bool {
  any plant in side {
    call_at(rows, plant, marker) is :pair(x, y) and (x == value or y == value)
  }
}

// A side that wasn't read could have given anything.
pub spec fn could_give(rows: [Row], side: [Plant], marker: Int, value: Allele) -> Bool {
  not is_read(rows, side, marker) or carries(rows, side, marker, value)
}

pub spec fn is_conflict(rows: [Row], cross: Cross, marker: Int) -> Bool {
  :pair(a, b) = call_at(rows, cross.child, marker) else return false
  first_a = could_give(rows, cross.first, marker, a)
  first_b = could_give(rows, cross.first, marker, b)
  second_a = could_give(rows, cross.second, marker, a)
  second_b = could_give(rows, cross.second, marker, b)
  is_fixed = cross.is_selfed and a == b and (first_a or second_a)
  not ((first_a and second_b) or (first_b and second_a) or is_fixed)
}

// Whether the child has a value that the side `own` has, and `other` hasn't.
pub spec fn has_value_of_only(
  rows: [Row],
  child: Plant,
  own: [Plant],
  other: [Plant],
  marker: Int,
) -> Bool {
  :pair(a, b) = call_at(rows, child, marker) else return false
  (carries(rows, own, marker, a) and not carries(rows, other, marker, a))
    or (carries(rows, own, marker, b) and not carries(rows, other, marker, b))
}

// Which of its sides a child is compared with.
pub type Against = first | second | both

pub spec fn outcome_at(rows: [Row], cross: Cross, against: Against, marker: Int) -> Outcome {
  :pair(a, b) = call_at(rows, cross.child, marker) else return :unread
  if against is :both {
    if not is_read(rows, cross.first, marker) or not is_read(rows, cross.second, marker) {
      return :unread
    }

    return if is_conflict(rows, cross, marker) { :conflicts } else { :agrees }
  }

  side = if against is :first { cross.first } else { cross.second }
  if not is_read(rows, side, marker) { return :unread }
  if cross.is_selfed and a == b { return :silent }
  if carries(rows, side, marker, a) or carries(rows, side, marker, b) {
    :agrees
  } else {
    :conflicts
  }
}

pub spec fn Comparison.is_at(self, rows: [Row], cross: Cross, marker: Int) -> Bool {
  @first == outcome_at(rows, cross, :first, marker)
    and @second == outcome_at(rows, cross, :second, marker)
    and @both == outcome_at(rows, cross, :both, marker)
}

// The cross gave a plant the values x and y, and any selfing since has kept one of them or both.
pub proof fn true_offspring_never_conflicts(
  rows: [Row],
  cross: Cross,
  marker: Size,
  x: Allele,
  y: Allele,
) {
  require could_give(rows, cross.first, marker, x), could_give(rows, cross.second, marker, y)
  require if call_at(rows, cross.child, marker) is :pair(a, b) {
    if cross.is_selfed {
      (a == x or a == y) and (b == x or b == y)
    } else {
      (a == x and b == y) or (a == y and b == x)
    }
  }

  claim if compare(rows, cross, marker) returns comparison { not comparison.has_conflict() }
}

spec fn is_same_or_reversed(one: Call, other: Call) -> Bool {
  one == other or (one is :pair(a, b) and other is :pair(x, y) and a == y and b == x)
}

pub proof fn order_is_ignored(rows: [Row], reordered: [Row], cross: Cross, marker: Size) {
  require every plant: Plant {
    is_same_or_reversed(call_at(rows, plant, marker), call_at(reordered, plant, marker))
  }

  claim if compare(rows, cross, marker) returns one {
    if compare(reordered, cross, marker) returns other { one == other }
  }
}
