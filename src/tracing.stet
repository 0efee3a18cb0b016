// Turns a declared parentage into a cross between sampled plants, by looking past those without a
// sample. Each function asks `parentage_of`, so that a caller can try out a change.
import graph
import ./inheritance { Cross, Plant, Side }
import ./pedigree { Parentage }

fn side_of(declared: Plant?, sample_count: Size, parentage_of: fn(Plant) -> Parentage) -> Side {
  parent = declared else return []
  if parent < sample_count { return [parent] }

  var side = Side()
  for plant in up_to_samples([parent], sample_count, parentage_of) {
    if plant < sample_count {
      side.push(plant)
    } else if parentage_of(plant).parents().size < 2 {
      return []  // An unknown ancestor could have given any value.
    }
  }

  side
}

// Returns `starts` and their ancestors, as far as the first sampled plant on each path.
fn up_to_samples(
  starts: [Plant],
  sample_count: Size,
  parentage_of: fn(Plant) -> Parentage,
) -> Set<Plant> {
  graph.reachable(starts, plant => {
    if plant < sample_count { List<Plant>() } else { parentage_of(plant).parents() }
  })
}

pub fn cross_of(child: Plant, sample_count: Size, parentage_of: fn(Plant) -> Parentage) -> Cross {
  var parentage = parentage_of(child), via: Plant? = none
  while parentage.selfed_parent() is some(parent) and parent >= sample_count {
    parentage = parentage_of(parent)
    via = parent
  }

  Cross {
    child,
    first: side_of(parentage.first, sample_count, parentage_of),
    second: side_of(parentage.second, sample_count, parentage_of),
    is_selfed: parentage_of(child).selfings > 0 or via is not none,
    via,
  }
}

// Returns the plants whose declared parents went into the child's cross, starting with the child.
pub fn declarations_behind(
  child: Plant,
  parentages: [Parentage],
  sample_count: Size,
) -> List<Plant> {
  behind = graph.reachable([child], plant => {
    is_selfing = parentages[plant].selfed_parent() is not none
    parentages[plant].parents().filter(parent => {
      parent >= sample_count
        and (is_selfing or not side_of(parent, sample_count, each => parentages[each]).is_empty())
    })
  })

  behind.keys()
}

// Returns the cross of each sampled plant. A founder's has two empty sides.
pub fn crosses(parentages: [Parentage], sample_count: Size) -> List<Cross> {
  List.filled_by(sample_count, child => cross_of(child, sample_count, plant => parentages[plant]))
}
