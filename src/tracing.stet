// Turns a declared parentage into a cross between sampled plants, by looking past those without a
// sample.
import graph
import ./breeding { Genes }
import ./inheritance { Allele, Cross, Plant, Row, Side }
import ./pedigree { Parentage }

// `trial` replaces one plant's parentage, so that a caller can try out a change without a copy.
pub data Tree { parentages: [Parentage], sample_count: Size, trial: (Plant, Parentage)? = none }

spec fn Tree.all(self) -> [Parentage] {
  (plant, parentage) = @trial else return @parentages
  if plant < @parentages.size { @parentages.with_item_at(plant, parentage) } else { @parentages }
}

fn Tree.parentage_of(self, plant: Plant) -> Parentage {
  claim plant < @all().size and result == @all()[plant]

  untried = @parentages[plant]
  if @trial is some((changed, parentage)) and changed == plant { parentage } else { untried }
}

// A sampled parent is a side by itself, and an unknown one has none.
spec fn is_direct(side: [Plant], named: Plant?, sample_count: Int) -> Bool {
  parent = named else return side.is_empty()
  parent >= sample_count or side == [parent]
}

spec fn follows(cross: Cross, parentage: Parentage, sample_count: Int) -> Bool {
  if parentage.first == parentage.second
      and parentage.first is some(parent)
      and parent >= sample_count {
    return true
  }

  is_direct(cross.first, parentage.first, sample_count)
    and is_direct(cross.second, parentage.second, sample_count)
    and cross.is_selfed == (parentage.selfings > 0)
}

fn Tree.side_of(self, named: Plant?) -> Side {
  claim every plant in result { plant < @sample_count }
  claim is_direct(result, named, @sample_count)
  claim if named is some(parent) {
    every genes: [Genes] { breeding.stands_for(genes, @all(), result, parent) }
  }

  parent = named else return []
  if parent < @sample_count { return [parent] }

  var side = Side()
  behind = @up_to_samples(parent)
  for at, plant in behind {
    invariant every each in behind[..at] { breeding.is_covered(each, @all(), behind, side) }

    if plant < @sample_count {
      side.push(plant)
    } else if @parentage_of(plant).parents().size < 2 {
      return []  // An unknown ancestor could have given any value.
    }
  }

  prove every genes: [Genes] { breeding.stands_for(genes, @all(), side, parent) } by {
    breeding.side_stands_for(genes, @all(), behind, side, parent)
  }

  side
}

// Returns `start` and its ancestors, as far as the first sampled plant on each path.
fn Tree.up_to_samples(self, start: Plant) -> List<Plant> {
  claim result.has(start)
  claim every plant in result {
    every parent: Plant {
      if @sample_count <= plant < @all().size and @all()[plant].names(parent) { result.has(parent) }
    }
  }

  graph
    .reachable([start], plant => {
      is_unsampled = @sample_count <= plant < @parentages.size
      if is_unsampled { @parentage_of(plant).parents() } else { List<Plant>() }
    })
    .keys()
}

pub fn Tree.cross_of(self, child: Plant) -> Cross {
  claim result.child == child and follows(result, @all()[child], @sample_count)
  claim every plant in result.first + result.second { plant < @sample_count }
  claim every genes: [Genes] {
    if breeding.is_true(genes, @all()) { breeding.explains(genes, result) }
  }

  var parentage = @parentage_of(child), via: Plant? = none
  while parentage.selfed_parent() is some(parent) and parent >= @sample_count {
    invariant via is none
      or (@all()[child].selfed_parent() is some(first) and first >= @sample_count)
    invariant (via else child) < @all().size and parentage == @all()[via else child]
    invariant every genes: [Genes] {
      if breeding.is_true(genes, @all()) { breeding.is_kept_from(genes, child, via else child) }
    }

    parentage = @parentage_of(parent)
    via = parent
  }

  Cross {
    child,
    first: @side_of(parentage.first),
    second: @side_of(parentage.second),
    is_selfed: @parentage_of(child).selfings > 0 or via is not none,
    via,
  }
}

// Returns the plants whose declared parents went into the child's cross, starting with the child.
pub fn Tree.declarations_behind(self, child: Plant) -> List<Plant> {
  behind = graph.reachable([child], plant => {
    parentage = @parentage_of(plant)
    is_selfing = parentage.selfed_parent() is not none
    parentage.parents().filter(parent => {
      parent >= @sample_count and (is_selfing or not @side_of(parent).is_empty())
    })
  })

  behind.keys()
}

// Returns the cross of each sampled plant. A founder's has two empty sides.
pub fn crosses(parentages: [Parentage], sample_count: Size) -> List<Cross> {
  claim result.size == sample_count
  claim every child, cross in result {
    cross.child == child and follows(cross, parentages[child], sample_count)
  }

  claim every genes: [Genes] {
    if breeding.is_true(genes, parentages) {
      every cross in result { breeding.explains(genes, cross) }
    }
  }

  tree = Tree { parentages, sample_count }
  List.filled_by(sample_count, child => tree.cross_of(child))
}

// If every plant was bred as it's declared, and the calls that were read are right, then no cross
// conflicts, however many plants it was traced through.
pub proof fn true_pedigrees_never_conflict(
  parentages: [Parentage],
  genes: [Genes],
  rows: [Row],
  marker: Size,
) {
  require breeding.is_true(genes, parentages), breeding.is_read_right(genes, rows, marker)

  claim if crosses(parentages, rows.size) returns traced {
    every cross in traced { not inheritance.is_conflict(rows, cross, marker) }
  }
}
