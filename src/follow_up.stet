// Merges the laboratory's later files into its first, and keeps a log for the report.
import ./inheritance { Plant, Row }
import ./lab { Results }
import ./readings { Reading, Resampling, Sample }
import ./standards { Standard }

pub data Log {
  left_out: List<Text> = [],
  has_resample_file: Bool = false,
  new_samples: List<(Text, Resampling)> = [],
  disputed: List<(Text, List<Size>)> = [],  // The markers whose readings have no majority.
}

// What the report is about, in place of the marker file.
pub data Merged {
  markers: List<Text>,
  samples: List<Text>,
  rows: List<Row>,
  verified: Set<Plant>,
  log: Log,
}

pub type FollowUp { markers: List<Text>, samples: Map<Text, Sample>, log: Log }

pub fn FollowUp.new(given: Results) -> FollowUp {
  var samples = Map<Text, Sample>()
  for plant, name in given.samples { samples[name] = Sample(given.rows[plant]) }
  FollowUp { markers: given.markers, samples, log: Log { left_out: given.left_out } }
}

fn FollowUp.readings_in(self, later: Results) -> List<Reading> {
  var places = Map<Text, Size>()
  for column, marker in later.markers { places[marker] = column }
  columns: Frozen<List<Size?>> = Frozen.of(@markers.map(marker => places.get(marker)))
  later.rows.map(cells => Reading { columns, cells })
}

pub fn FollowUp.reread(edit self, later: Results) {
  readings = @readings_in(later)
  for at, name in later.samples {
    edit sample = @samples.get(name) else panic("a reread file names only known samples")
    sample.reread(readings[at])
  }
}

pub fn FollowUp.resample(edit self, later: Results, standard: Standard) {
  @log.has_resample_file = true
  readings = @readings_in(later)
  for at, name in later.samples {
    resampling: Resampling = if edit @samples.get(name) is some(sample) {
      sample.resample(readings[at], standard)
    } else {
      @samples[name] = Sample(readings[at].row())
      :first_sample
    }

    @log.new_samples.push((name, resampling))
  }
}

pub fn FollowUp.merged(self) -> Merged {
  var rows = List<Row>(), verified = Set<Plant>(), log = @log
  for name, sample in @samples {
    if sample.is_verified { verified.add(rows.size) }
    rows.push(sample.calls)
    disputed = sample.disputed()
    if not disputed.is_empty() { log.disputed.push((name, disputed)) }
  }

  Merged { markers: @markers, samples: @samples.keys(), rows, verified, log }
}
