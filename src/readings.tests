// Calls are written as two letters each, or as -- if they're missing.
fn row(text: Str) -> Row {
  Frozen.of(text.words().map(word => {
    if word == "--" { Call.missing } else { Call.pair(word[0], word[1]) }
  }))
}

fn reading(text: Str) -> Reading {
  cells = row(text)
  columns: List<Size?> = List.filled_by(cells.size, column => Size.of(column))
  Reading { columns: Frozen.of(columns), cells }
}

fn sample_of(first: Str, further: [Str]) -> Sample {
  var sample = Sample(row(first))
  for text in further { sample.reread(reading(text)) }
  sample
}

test "a call needs more than half of the readings" {
  sample = sample_of("AA AA AA AA", ["AA CC CC AA", "CC CC GG CC", "GG CC AA AA"])
  expect sample.calls == row("-- CC -- AA") and sample.disputed() == [0, 2]
}

test "a later reading settles a dispute" {
  expect sample_of("AA", ["CC"]).calls == row("--")
  sample = sample_of("AA", ["CC", "AA"])
  expect sample.calls == row("AA") and sample.disputed().is_empty()
}

test "a missing reading is no vote, and no dispute" {
  sample = sample_of("AC -- --", ["-- GG --", "-- -- --"])
  expect sample.calls == row("AC GG --") and sample.disputed().is_empty()
}

test "two values in the other order are the same vote" {
  expect sample_of("AC", ["GG", "CA"]).calls == row("AC")
}

// One marker may differ, and two have to agree.
const standard = Standard { min_markers: 2 }

test "a new sample that agrees verifies the old one, and its calls are votes" {
  var sample = sample_of("AC AA AA -- GG", [])
  expect sample.resample(reading("CA AA CC TT --"), standard) == :verifies(2)
  expect sample.is_verified and sample.calls == row("AC AA -- TT GG")
}

test "a new sample that differs replaces the old one, with its readings and its verification" {
  var sample = sample_of("AA AA AA AA GG TT", ["AA AA AA AA GG CC"])
  expect sample.resample(reading("AA AA -- -- -- --"), standard) == :verifies(2)
  expect sample.resample(reading("AA AA CC CC -- --"), standard) == :differs(2, 4)
  expect sample == sample_of("AA AA CC CC -- --", [])
}

test "a new sample that can't be compared is used only if it has more calls" {
  var sample = sample_of("AA AA -- -- --", [])
  expect sample.resample(reading("AA AA -- -- --"), standard) == :verifies(2)
  before = sample
  expect sample.resample(reading("AA -- CC -- --"), standard) == :unused and sample == before
  expect sample.resample(reading("AA -- CC CC --"), standard) == :has_more_calls
  expect sample == sample_of("AA -- CC CC --", [])
}

test "a marker whose readings disagree is neither compared nor counted as a call" {
  var sample = sample_of("AA AA AA", ["AA CC CC"])
  expect sample.resample(reading("AA AA --"), standard) == :has_more_calls
}

test "the allowance is for the markers that were read in both" {
  var sample = sample_of("AA ".repeat(100), [])
  expect sample.resample(reading("CC ".repeat(4) + "AA ".repeat(96)), standard) == :verifies(96)
  expect sample.resample(reading("-- ".repeat(80) + "CC CC " + "AA ".repeat(18)), standard)
    == :differs(2, 20)
}
