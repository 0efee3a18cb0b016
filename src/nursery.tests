// A simulated breeding program. It grows plants with known parents, makes mistakes on request, and
// writes the two input files. It calls nothing of the program's.
import random

// `calls` are the plant's real values, and `sample` is what the laboratory reports under its name.
type Specimen { calls: List<(Int, Int)>, declared: Text, sample: List<Text>? }

pub type Nursery {
  rng: random.Rng,
  marker_count: Size,
  allele_count: Size,
  plants: Map<Text, Specimen>,
}

pub fn Nursery.new(seed: Int = 1, marker_count: Size = 100, allele_count: Size = 4) -> Nursery {
  Nursery { rng: random.new(seed), marker_count, allele_count, plants: Map() }
}

fn Nursery.plant(self, name: Str) -> edit Specimen { @plants.get(name) else panic("no {name}") }

fn Nursery.add(edit self, name: Str, take calls: List<(Int, Int)>, declared: Str) {
  sample = calls.map(((a, b)) => "{a}/{b}")
  @plants[name] = Specimen { calls, declared, sample }
}

// `names` are separated by spaces, here and below.
pub fn Nursery.founders(edit self, names: Str) {
  for name in names.words() {
    var calls = List<(Int, Int)>()
    for _ in 0..@marker_count {
      calls.push((@rng.below(@allele_count), @rng.below(@allele_count)))
    }

    @add(name, calls, ",,")
  }
}

pub fn Nursery.inbred_founders(edit self, names: Str) {
  @founders(names)
  for name in names.words() { @cross(name, name, name, selfings: 30) }
  @declare(names, "", "")
}

fn gamete(edit rng: random.Rng, call: (Int, Int)) -> Int {
  if rng.chance(0.5) { call.0 } else { call.1 }
}

pub fn Nursery.cross(edit self, names: Str, first: Str, second: Str, selfings: Size = 0) {
  for name in names.words() {
    var calls = List<(Int, Int)>()
    for marker in 0..@marker_count {
      (one, other) = (@plant(first).calls[marker], @plant(second).calls[marker])
      var call = (gamete(edit @rng, one), gamete(edit @rng, other))
      for _ in 0..selfings { call = (gamete(edit @rng, call), gamete(edit @rng, call)) }
      calls.push(call)
    }

    @add(name, calls, "{first},{second},{selfings}")
  }
}

pub fn Nursery.declare(edit self, names: Str, first: Str, second: Str, selfings: Size = 0) {
  for name in names.words() { @plant(name).declared = "{first},{second},{selfings}" }
}

pub fn Nursery.withhold(edit self, names: Str) {
  for name in names.words() { @plant(name).sample = none }
}

// Puts a second sample of `source` in the tube that's labeled `name`.
pub fn Nursery.mislabel(edit self, name: Str, source: Str) {
  @plant(name).sample = copy @plant(source).sample
}

pub fn Nursery.exchange(edit self, a: Str, b: Str) {
  kept = copy @plant(a).sample
  @mislabel(a, b)
  @plant(b).sample = kept
}

// Overwrites the sample's cells for the markers `from..to`.
pub fn Nursery.misread(edit self, name: Str, from: Size, to: Size, cell: Str = "X/X") {
  if edit @plant(name).sample is some(cells) {
    for marker in from..to { cells[marker] = cell }
  }
}

pub fn Nursery.pedigree_file(self) -> Text {
  rows = @plants.map((name, plant) => "{name},{plant.declared}\n")
  "plant,parent1,parent2,selfings\n{rows.join("")}"
}

pub fn Nursery.marker_file(self) -> Text {
  var text = "sample,{List.filled_by(@marker_count, marker => "m{marker}").join(",")}\n"
  for name, plant in @plants {
    if plant.sample is some(cells) { text.add("{name},{cells.join(",")}\n") }
  }

  text
}
