// Finds samples that seem to come from one plant, as when a tube was filled from the wrong pot.
import ./evidence { Standard, Tally }
import ./inheritance { Call, Plant, Row }
import ./standing
import ./study { Study }

// A match has to cover most of the sample's calls, or a nearly blank one would match by chance.
fn is_match(sample: [Call], other: [Call], standard: Standard) -> Bool {
  allowance = standard.allowance(sample.size)
  var tally = Tally {}, unread = 0
  for marker, call in sample {
    :pair(a, b) = call else continue
    match other[marker] {
      :missing => unread += 1
      :pair(x, y) if (x, y) == (a, b) or (x, y) == (b, a) => tally.agreed += 1
      :pair(_, _) => tally.conflicts += 1
    }

    if tally.conflicts > allowance { return false }
  }

  standard.accepts(tally) and tally.agreed > unread
}

// Whether either sample matches the other.
pub fn are_alike(one: [Call], other: [Call], standard: Standard) -> Bool {
  is_match(one, other, standard) or is_match(other, one, standard)
}

// The other plants whose samples differ from this one's by no more than reading errors.
pub fn of(rows: [Row], plant: Plant, standard: Standard) -> List<Plant> {
  var matches = List<Plant>()
  for other, row in rows {
    if other != plant and is_match(rows[plant], row, standard) { matches.push(other) }
  }

  matches
}

// The parents whose samples may be duplicates. A plant's own parents can't tell its sample from a
// sibling's, so only its offspring or a new sample can clear it. `declared` has no suggested parent
// in it.
pub fn among_parents(declared: Study, standard: Standard, parents: [Plant]) -> List<Plant> {
  claim study.are_unverified(result, declared.verified)

  standings = standing.of_samples(declared, standard)
  parents.filter(parent => {
    parent < declared.rows.size
      and not standings[parent].is_verified
      and not standings[parent].is_confirmed_by_offspring
      and not of(declared.rows, parent, standard).is_empty()
  })
}
