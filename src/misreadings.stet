// Finds where the scattered conflicts are, and the markers that have more than their share.
import ./evidence { Evidence }
import ./inheritance { Cross, Row }
import ./standards { Standard }
import ./standing { Family }
import ./study { Study }

pub fn conflicting_markers(rows: [Row], cross: Cross) -> List<Size> {
  var markers = List<Size>()
  for marker in 0..rows[cross.child].size {
    if inheritance.compare(rows, cross, marker).has_conflict() { markers.push(marker) }
  }

  markers
}

// Families are counted and not plants, since one misread parent conflicts with all its offspring.
pub data MarkerRecord { marker: Size, checked: Size = 0, conflicting: Size = 0 }

fn MarkerRecord.is_unreliable(self) -> Bool { @conflicting >= 3 and 5 * @conflicting >= @checked }

fn MarkerRecord.is_failing(self) -> Bool {
  claim if result { @is_unreliable() }

  @conflicting >= 3 and 2 * @conflicting > @checked
}

// How one marker fares in one family.
type MarkerResult = unchecked | clean | conflicting

fn results_in_family(rows: [Row], crosses: [Cross], marker_count: Size) -> List<MarkerResult> {
  var results = List.filled(marker_count, MarkerResult.unchecked)
  for cross in crosses {
    for marker, edit found in results {
      comparison = inheritance.compare(rows, cross, marker)
      if comparison.has_conflict() {
        found = :conflicting
      } else if found is :unchecked and comparison.both is :agrees {
        found = :clean
      }
    }
  }

  results
}

// Returns a record for each marker, of how it fares in these crosses.
fn records_of(rows: [Row], counted: [Cross], marker_count: Size) -> List<MarkerRecord> {
  var families = Map<Family, List<Cross>>()
  for cross in counted {
    families.get_or_insert(standing.family_of(cross), []).push(cross)
  }

  var records = List.filled_by(marker_count, marker => MarkerRecord { marker })
  for _, crosses in families {
    for marker, found in results_in_family(rows, crosses, marker_count) {
      if found is not :unchecked { records[marker].checked += 1 }
      if found is :conflicting { records[marker].conflicting += 1 }
    }
  }

  records
}

// Whether the cross would be out of conflict, and have enough agreement, on just these markers.
fn fits_at(rows: [Row], cross: Cross, standard: Standard, kept: [MarkerRecord]) -> Bool {
  var found = Evidence {}
  for record in kept { found.add(inheritance.compare(rows, cross, record.marker)) }
  not standard.is_in_conflict(found) and standard.accepts(found.both)
}

// The markers that conflict in most families, if they account for most of the crosses in conflict.
// A stray parent of several families makes markers fail too, but then too few are left that fit.
pub fn failing_markers(given: Study, standard: Standard, marker_count: Size) -> List<MarkerRecord> {
  accused = given.in_conflict(standard)
  if accused.is_empty() { return [] }
  records = records_of(given.rows, given.crosses, marker_count)
  kept = records.filter(record => not record.is_failing())
  cleared = accused.count(plant => fits_at(given.rows, given.crosses[plant], standard, kept))
  if 2 * cleared > accused.size { records.filter(record => record.is_failing()) } else { [] }
}

// The `failing` markers are all listed, with their own counts. For the others, crosses that are in
// conflict are left out, since their conflicts aren't those markers' fault.
pub fn unreliable_markers(
  given: Study,
  standard: Standard,
  marker_count: Size,
  failing: [MarkerRecord],
) -> List<MarkerRecord> {
  passing = given.crosses.filter(cross => not standard.is_in_conflict(given.evidence[cross.child]))
  var records = records_of(given.rows, passing, marker_count)
  for record in failing { records[record.marker] = record }
  records.filter(record => record.is_unreliable())
}
