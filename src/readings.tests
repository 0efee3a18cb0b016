// Calls are written as two letters each, or as -- if they're missing.
fn row(text: Str) -> Row {
  Frozen.of(text.words().map(word => {
    if word == "--" { Call.missing } else { Call.pair(word[0], word[1]) }
  }))
}

fn reading(text: Str) -> Reading {
  cells = row(text)
  columns: List<Size?> = List.filled_by(cells.size, column => Size.of(column))
  Reading { columns: Frozen.of(columns), cells }
}

fn sample_of(first: Str, further: [Str]) -> Sample {
  var sample = Sample(row(first))
  for text in further { sample.reread(reading(text)) }
  sample
}

test "a call needs more than half of the readings" {
  sample = sample_of("AA AA AA AA", ["AA CC CC AA", "CC CC GG CC", "GG CC AA AA"])
  expect sample.calls == row("-- CC -- AA") and sample.disputed() == [0, 2]
}

test "a later reading settles a dispute" {
  expect sample_of("AA", ["CC"]).calls == row("--")
  sample = sample_of("AA", ["CC", "AA"])
  expect sample.calls == row("AA") and sample.disputed().is_empty()
}

test "a missing reading is no vote, and no dispute" {
  sample = sample_of("AC -- --", ["-- GG --", "-- -- --"])
  expect sample.calls == row("AC GG --") and sample.disputed().is_empty()
}

test "two values in the other order are the same vote" {
  expect sample_of("AC", ["GG", "CA"]).calls == row("AC")
}
