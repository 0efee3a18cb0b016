// Finds where the scattered conflicts are, and the markers that have more than their share.
import ./evidence { Standard }
import ./inheritance { Cross, Row }
import ./standing { Family }
import ./study { Study }

pub fn conflicting_markers(rows: [Row], cross: Cross) -> List<Size> {
  var markers = List<Size>()
  for marker in 0..rows[cross.child].size {
    if inheritance.compare(rows, cross, marker).has_conflict() { markers.push(marker) }
  }

  markers
}

// Families are counted and not plants, since one misread parent conflicts with all its offspring.
pub data MarkerRecord { marker: Size, checked: Size = 0, conflicting: Size = 0 }

fn MarkerRecord.is_unreliable(self) -> Bool { @conflicting >= 3 and 5 * @conflicting >= @checked }

type Showing = unchecked | clean | conflicting

fn family_showing(rows: [Row], crosses: [Cross], marker_count: Size) -> List<Showing> {
  var showing = List.filled(marker_count, Showing.unchecked)
  for cross in crosses {
    for marker, edit shown in showing {
      comparison = inheritance.compare(rows, cross, marker)
      if comparison.has_conflict() {
        shown = :conflicting
      } else if shown is :unchecked and comparison.both is :agrees {
        shown = :clean
      }
    }
  }

  showing
}

// Crosses that are in conflict are left out, since their conflicts aren't the markers' fault.
pub fn unreliable_markers(
  given: Study,
  standard: Standard,
  marker_count: Size,
) -> List<MarkerRecord> {
  var families = Map<Family, List<Cross>>()
  for cross in given.crosses {
    if standard.is_in_conflict(given.evidence[cross.child]) { continue }
    families.get_or_insert(standing.family_of(cross), []).push(cross)
  }

  var records = List.filled_by(marker_count, marker => MarkerRecord { marker })
  for _, crosses in families {
    for marker, shown in family_showing(given.rows, crosses, marker_count) {
      if shown is not :unchecked { records[marker].checked += 1 }
      if shown is :conflicting { records[marker].conflicting += 1 }
    }
  }

  records.filter(record => record.is_unreliable())
}
