// Finds samples that seem to come from one plant, as when a tube was filled from the wrong pot.
import ./evidence { Tally }
import ./inheritance { Call, Cross, Plant, Row }
import ./standards { Standard }

// A match has to cover most of the sample's calls, or a nearly blank one would match by chance.
fn is_match(sample: [Call], other: [Call], standard: Standard) -> Bool {
  allowance = standard.allowance(sample.size)
  var tally = Tally {}, unread = 0
  for marker, call in sample {
    if call is :missing { continue }
    if other[marker] is :missing {
      unread += 1
    } else if call.is_same_as(other[marker]) {
      tally.agreed += 1
    } else {
      tally.conflicts += 1
    }

    if tally.conflicts > allowance { return false }
  }

  standard.accepts(tally) and tally.agreed > unread
}

// Whether either sample matches the other.
pub fn are_alike(one: [Call], other: [Call], standard: Standard) -> Bool {
  is_match(one, other, standard) or is_match(other, one, standard)
}

// Whether the cross's sides are two plants whose samples match, and `parent` is one of them.
fn is_matching_parent(rows: [Row], cross: Cross, standard: Standard, parent: Plant) -> Bool {
  ([one], [other]) = (cross.first, cross.second) else return false
  one != other
    and (parent == one or parent == other)
    and are_alike(rows[one], rows[other], standard)
}

// If one parent's tube was filled from the other, their offspring can pass for the missing parent,
// and the copy for the offspring. That swap removes the conflicts, but moves a good sample.
pub fn are_hidden_by_swap(
  rows: [Row],
  crosses: [Cross],
  standard: Standard,
  a: Plant,
  b: Plant,
) -> Bool {
  claim result != is_fair_swap(rows, crosses, standard, a, b)

  is_matching_parent(rows, crosses[a], standard, b)
    or is_matching_parent(rows, crosses[b], standard, a)
}

// The other plants whose samples differ from this one's by no more than reading errors.
pub fn of(rows: [Row], plant: Plant, standard: Standard) -> List<Plant> {
  var matches = List<Plant>()
  for other, row in rows {
    if other != plant and is_match(rows[plant], row, standard) { matches.push(other) }
  }

  matches
}

// A doubtful sample, and the plants whose samples it matches.
pub data Duplicate { plant: Plant, matches: List<Plant> }

// The duplicates among the `doubtful` samples of one finding. A match with a plant that the finding
// has `in_conflict` doesn't count, since sister lines can be that alike. But any match casts doubt
// on a parent that's `blamed`, by being ruled out or replaced.
pub fn among(
  rows: [Row],
  standard: Standard,
  doubtful: [Plant],
  in_conflict: [Plant],
  blamed: [Plant],
) -> List<Duplicate> {
  claim every duplicate in result { doubtful.has(duplicate.plant) }

  var found = List<Duplicate>()
  for plant in doubtful {
    matches =
      of(rows, plant, standard).filter(other => blamed.has(plant) or not in_conflict.has(other))
    if not matches.is_empty() { found.push(Duplicate { plant, matches }) }
  }

  found
}

// ## What the claims mean

// Whether neither plant is one of two parents of the other whose samples match.
pub spec fn is_fair_swap(
  rows: [Row],
  crosses: [Cross],
  standard: Standard,
  a: Plant,
  b: Plant,
) -> Bool {
  opaque
  every (child, parent) in [(a, b), (b, a)] {
    if child < crosses.size
        and (crosses[child].first, crosses[child].second) is ([one], [other])
        and one < rows.size
        and other < rows.size {
      if one != other and [one, other].has(parent) {
        not are_alike(rows[one], rows[other], standard)
      }
    }
  }
}
