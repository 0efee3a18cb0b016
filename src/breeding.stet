// What really happens at one marker, in plants with samples and without. Only proofs use this.
import ./inheritance { Allele, Cross, Plant, Row }
import ./pedigree { Parentage }

// A plant's cross gave it `received`, and it has `values` after any selfing.
pub data Genes { generation: Size, received: (Allele, Allele), values: (Allele, Allele) }

pub spec fn has(pair: (Allele, Allele), value: Allele) -> Bool {
  pair.0 == value or pair.1 == value
}

// An unknown parent can have given anything.
pub spec fn gave(genes: [Genes], parent: Plant?, value: Allele, generation: Int) -> Bool {
  known = parent else return true
  known < genes.size and genes[known].generation < generation and has(genes[known].values, value)
}

pub spec fn is_bred_from(genes: [Genes], own: Genes, parentage: Parentage) -> Bool {
  Genes { generation, received, values } = own
  gave(genes, parentage.first, received.0, generation)
    and gave(genes, parentage.second, received.1, generation)
    and has(received, values.0)
    and has(received, values.1)
    and (parentage.selfings > 0 or values == received)
}

// Whether every plant was bred just as it's declared.
pub spec fn is_true(genes: [Genes], parentages: [Parentage]) -> Bool {
  genes.size == parentages.size
    and every plant in 0..genes.size { is_bred_from(genes, genes[plant], parentages[plant]) }
}

// Whether each call is missing, or has the plant's real values in either order.
pub spec fn is_read_right(genes: [Genes], rows: [Row], marker: Int) -> Bool {
  every plant in 0..genes.size {
    if inheritance.call_at(rows, plant, marker) is :pair(a, b) {
      genes[plant].values == (a, b) or genes[plant].values == (b, a)
    }
  }
}

// Whether a side is unknown, or one of its plants has the value.
pub spec fn can_supply(genes: [Genes], side: [Plant], value: Allele) -> Bool {
  side.is_empty() or any plant in side { plant < genes.size and has(genes[plant].values, value) }
}

// Whether both of the child's values are among those that `hybrid` received.
pub spec fn is_kept_from(genes: [Genes], child: Plant, hybrid: Plant) -> Bool {
  child < genes.size
    and hybrid < genes.size
    and has(genes[hybrid].received, genes[child].values.0)
    and has(genes[hybrid].received, genes[child].values.1)
}

// Whether the cross could have produced its child's values.
pub spec fn explains(genes: [Genes], cross: Cross) -> Bool {
  hybrid = cross.via else cross.child
  is_kept_from(genes, cross.child, hybrid)
    and can_supply(genes, cross.first, genes[hybrid].received.0)
    and can_supply(genes, cross.second, genes[hybrid].received.1)
    and (cross.is_selfed or genes[cross.child].values == genes[hybrid].received)
}

// Whether the side can supply both of the parent's values, if all was bred as it's declared.
pub spec fn stands_for(
  genes: [Genes],
  parentages: [Parentage],
  side: [Plant],
  parent: Plant,
) -> Bool {
  if not is_true(genes, parentages) or parent >= genes.size { return true }
  can_supply(genes, side, genes[parent].values.0)
    and can_supply(genes, side, genes[parent].values.1)
}

// Whether the plant is on the side, or else has both of its parents among those `behind`.
pub spec fn is_covered(
  plant: Plant,
  parentages: [Parentage],
  behind: [Plant],
  side: [Plant],
) -> Bool {
  if side.has(plant) { return true }
  plant < parentages.size
    and parentages[plant].first is some(first)
    and parentages[plant].second is some(second)
    and behind.has(first)
    and behind.has(second)
}

// Each value is followed back from parent to parent, until it reaches a plant on the side.
pub proof fn side_stands_for(
  genes: [Genes],
  parentages: [Parentage],
  behind: [Plant],
  side: [Plant],
  plant: Plant,
) {
  require behind.has(plant), every each in behind { is_covered(each, parentages, behind, side) }
  decreases if plant < genes.size { genes[plant].generation } else { 0 }

  claim stands_for(genes, parentages, side, plant)

  if is_true(genes, parentages) and plant < genes.size and not side.has(plant) {
    if parentages[plant].first is some(first) {
      side_stands_for(genes, parentages, behind, side, first)
    }

    if parentages[plant].second is some(second) {
      side_stands_for(genes, parentages, behind, side, second)
    }
  }
}
