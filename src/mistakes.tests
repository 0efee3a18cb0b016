// A known mistake is planted in a generated nursery. The findings may leave a doubt, but mustn't
// send the office after the wrong thing.
import random
import ./findings { Finding }
import ./fixtures { advice_of, pedigree_of }
import ./nursery { Nursery }

fn findings_on(plants: Nursery) -> List<Finding> {
  findings.all(pedigree_of(plants), advice_of(plants))
}

fn doubts(plants: Nursery, finding: Finding, name: Str) -> Bool {
  names = pedigree_of(plants).names
  finding.doubtful.any(plant => names[plant] == name)
}

type Mate = sampled | unsampled | unknown

test "a stray is doubted if a sibling fits, whatever is known of the second parent" (
  seed: u16,
  mate: Mate,
) {
  var rng = random.stream(seed, 0), plants = Nursery(seed)
  selfings: Size = if rng.chance(0.5) { 0 } else { 1 }
  siblings = List.filled_by(Size(1 + rng.below(8)), n => "T{n}").join(" ")
  strays = List.filled_by(Size(1 + rng.below(3)), n => "Z{n}").join(" ")
  plants.founders("A B C {strays}")
  plants.cross(siblings, "A", "B", selfings)
  plants.cross("Witness", "A", "C")
  plants.declare("{siblings} {strays}", "A", if mate is :unknown { "" } else { "B" }, selfings)
  if mate is not :sampled { plants.withhold("B") }
  for name in strays.words() { plants.misread(name, 0, 20, "X/Y") }

  found = findings_on(plants)
  for name in strays.words() { expect found.any(finding => doubts(plants, finding, name)) }
}
