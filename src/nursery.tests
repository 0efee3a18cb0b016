// A simulated breeding program. It grows plants with known parents, makes mistakes on request, and
// writes the two input files. It calls nothing of the program's.
import random

// `calls` are the plant's real values, and `sample` is what the laboratory reports under its name.
type Specimen { calls: List<(Int, Int)>, parentage: Text, sample: List<Text>? }

pub type Nursery {
  rng: random.Rng,
  marker_count: Size,
  allele_count: Size,
  plants: Map<Text, Specimen>,
}

pub fn Nursery.new(seed: Int = 1, marker_count: Size = 100, allele_count: Size = 4) -> Nursery {
  Nursery { rng: random.new(seed), marker_count, allele_count, plants: Map() }
}

fn Nursery.plant(self, name: Str) -> edit Specimen { @plants.get(name) else panic("no {name}") }

fn read_right(calls: [(Int, Int)]) -> List<Text> { calls.map(((a, b)) => "{a}/{b}") }

fn Nursery.add(edit self, name: Str, take calls: List<(Int, Int)>, parentage: Str) {
  sample = read_right(calls)
  @plants[name] = Specimen { calls, parentage, sample }
}

fn Nursery.unrelated_calls(edit self) -> List<(Int, Int)> {
  var calls = List<(Int, Int)>()
  for _ in 0..@marker_count {
    calls.push((@rng.below(@allele_count), @rng.below(@allele_count)))
  }

  calls
}

// `names` are separated by spaces, here and below.
pub fn Nursery.founders(edit self, names: Str) {
  for name in names.words() { @add(name, @unrelated_calls(), ",,") }
}

pub fn Nursery.unsampled_founders(edit self, names: Str) {
  @founders(names)
  @withhold(names)
}

pub fn Nursery.inbred_founders(edit self, names: Str) {
  @founders(names)
  for name in names.words() { @cross(name, name, name, selfings: 30) }
  @declare(names, "", "")
}

fn gamete(edit rng: random.Rng, call: (Int, Int)) -> Int {
  if rng.chance(0.5) { call.0 } else { call.1 }
}

pub fn Nursery.cross(edit self, names: Str, first: Str, second: Str, selfings: Size = 0) {
  for name in names.words() {
    var calls = List<(Int, Int)>()
    for marker in 0..@marker_count {
      (one, other) = (@plant(first).calls[marker], @plant(second).calls[marker])
      var call = (gamete(edit @rng, one), gamete(edit @rng, other))
      for _ in 0..selfings { call = (gamete(edit @rng, call), gamete(edit @rng, call)) }
      calls.push(call)
    }

    @add(name, calls, "{first},{second},{selfings}")
  }
}

pub fn Nursery.declare(edit self, names: Str, first: Str, second: Str, selfings: Size = 0) {
  for name in names.words() { @plant(name).parentage = "{first},{second},{selfings}" }
}

pub fn Nursery.withhold(edit self, names: Str) {
  for name in names.words() { @plant(name).sample = none }
}

// Puts a second sample of `source` in the tube that's labeled `name`.
pub fn Nursery.mislabel(edit self, name: Str, source: Str) {
  @plant(name).sample = copy @plant(source).sample
}

// Puts a sample of an unrelated plant, which is in neither file, in the tube that's labeled `name`.
pub fn Nursery.put_stranger_in(edit self, name: Str) {
  sample = read_right(@unrelated_calls())
  @plant(name).sample = sample
}

// Puts the only sample of `source` in the tube that's labeled `name`.
pub fn Nursery.put_only_sample_in(edit self, name: Str, source: Str) {
  @mislabel(name, source)
  @withhold(source)
}

// Adds a plant with the same sample as `source`, and no declared parent.
pub fn Nursery.add_twin(edit self, name: Str, source: Str) {
  @founders(name)
  @mislabel(name, source)
}

pub fn Nursery.exchange(edit self, a: Str, b: Str) {
  kept = copy @plant(a).sample
  @mislabel(a, b)
  @plant(b).sample = kept
}

// Writes `cell` in the sample at the markers `from..to`.
pub fn Nursery.set_calls(edit self, name: Str, from: Size, to: Size, cell: Str) {
  if edit @plant(name).sample is some(cells) {
    for marker in from..to { cells[marker] = cell }
  }
}

// Reads these markers as a value that no plant has.
pub fn Nursery.misread(edit self, name: Str, from: Size, to: Size) {
  @set_calls(name, from, to, "X/X")
}

pub fn Nursery.leave_unread(edit self, name: Str, from: Size, to: Size) {
  @set_calls(name, from, to, "-")
}

// Writes the whole sample by hand, as runs of one cell.
pub fn Nursery.set_sample(edit self, name: Str, runs: [(Str, Int)]) {
  var cells = List<Text>()
  for (cell, count) in runs { cells.grow_by(count, "{cell}") }
  expect cells.size == @marker_count
  @plant(name).sample = cells
}

pub fn Nursery.pedigree_file(self) -> Text {
  rows = @plants.map((name, plant) => "{name},{plant.parentage}\n")
  "plant,parent1,parent2,selfings\n{rows.join("")}"
}

pub fn Nursery.marker_file(self) -> Text {
  var text = "sample,{List.filled_by(@marker_count, marker => "m{marker}").join(",")}\n"
  for name, plant in @plants {
    if plant.sample is some(cells) { text.add("{name},{cells.join(",")}\n") }
  }

  text
}
