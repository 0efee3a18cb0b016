// Small drawn nurseries that are full of mistakes, on which several modules try their rules.
import random
import ./nursery { Nursery }

pub const plant_count = 12
pub const marker_count = 24

pub fn plant_below(edit rng: random.Rng, limit: Int) -> Text { "P{rng.below(limit)}" }

// Some samples are absent or have gaps, but all that's declared or read is true.
pub fn honest_nursery(seed: u16) -> Nursery {
  var rng = random.stream(seed, 0), plants = Nursery(seed, marker_count, allele_count: 3)
  plants.founders("P0 P1 P2 P3")
  for n in 4..plant_count {
    first = plant_below(edit rng, n)
    second = if rng.chance(0.2) { first } else { plant_below(edit rng, n) }
    plants.cross("P{n}", first, second, selfings: if rng.chance(0.3) { 2 } else { 0 })
  }

  for _ in 0..2 {
    plants.withhold(plant_below(edit rng, plant_count))
    plants.leave_unread(plant_below(edit rng, plant_count), 0, rng.below(marker_count + 1))
  }

  plants
}

pub fn careless_nursery(seed: u16) -> Nursery {
  var rng = random.stream(seed, 1), plants = honest_nursery(seed)
  for _ in 0..rng.between(1, 5) {
    n = 1 + rng.below(plant_count - 1)
    (name, earlier) = ("P{n}", plant_below(edit rng, n))
    match rng.below(6) {
      0 | 1 => plants.exchange(name, earlier)
      2 => plants.mislabel(name, earlier)
      3 => plants.declare(name, earlier, plant_below(edit rng, n))
      4 => plants.declare(name, earlier, "")
      else => plants.misread(name, n, n + 1)
    }
  }

  plants
}
