import ./fixtures { pedigree_of, study_of, two_families }
import ./nursery { Nursery }

// Describes each proposal, best first.
fn proposed(plants: Nursery) -> List<Text> {
  names = pedigree_of(plants).names
  Search(Revision(study_of(plants)), Standard {}, pedigree_of(plants).ancestry).ranked
    .map(proposal => {
      change = match proposal.change {
        :swap(a, b) => "swap {names[a]} {names[b]}"
        :reparent(_, substitute) => "{names[substitute.to]} for {names[substitute.from]}"
      }

      "{change} repairs {proposal.repaired.map(plant => names[plant]).join(" ")}"
    })
}

test "nothing is proposed for true pedigrees, or for reading errors" {
  var plants = two_families()
  plants.misread("X1", 0, each(0, 3))
  expect proposed(plants).is_empty()
}

test "two offspring's samples were exchanged" {
  var plants = two_families()
  plants.exchange("X1", "Y2")
  expect proposed(plants) == ["swap X1 Y2 repairs X1 Y2"]
}

test "two parents' samples were exchanged" {
  var plants = two_families()
  plants.exchange("B", "C")
  expect proposed(plants)[0] == "swap B C repairs X1 X2 Y1 Y2"
}

test "a swap isn't proposed if it spoils another cross, even a smaller family's" {
  var plants = two_families()
  plants.cross("Z1 Z2 Z3 Z4 Z5 Z6", "A", "C")
  plants.declare("Z1 Z2 Z3 Z4 Z5 Z6", "A", "B")
  given = study_of(plants)
  expect given.after(:swap(1, 2)).total_conflicts() < given.total_conflicts()
  expect proposals.assess(given, Standard {}, :swap(1, 2)) is none
}

test "a swap isn't proposed if it repairs one cross, but adds more conflicts to others" {
  var plants = two_families()
  plants.cross("Z", "A", "C")
  plants.declare("Z", "A", "D")
  plants.cross("W1 W2 W3", "D", "D")
  for name in ["W1", "W2", "W3"] { plants.misread(name, 0, 5) }  // They're in conflict already.
  given = study_of(plants)
  expect given.after(:swap(2, 3)).in_conflict(Standard {}).size
    < given.in_conflict(Standard {}).size
  expect proposals.assess(given, Standard {}, :swap(2, 3)) is none
}

test "a sample with few calls repairs nothing" {
  var plants = two_families()
  plants.founders("Blank Stranger")
  plants.cross("Faint", "A", "B")
  plants.declare("Faint", "", "")
  plants.leave_unread("Blank", 0, 100)
  plants.leave_unread("Faint", 15, 100)
  plants.mislabel("X1", "Stranger")
  expect proposed(plants).is_empty()
}

test "a plant's own offspring isn't proposed as its parent, though it fits" {
  var plants = two_families()
  plants.cross("Lone", "A", "A", selfings: 20)
  plants.cross("Kid", "Lone", "Lone")
  plants.declare("Lone", "B", "B", selfings: 20)
  expect proposed(plants).has("A for B repairs Lone")
  expect not proposed(plants).any(line => line.starts_with("Kid for"))
}

test "a sample that its offspring also reject gets no new parent, though one fits" {
  var plants = two_families()
  plants.cross("Stray", "A", "C")
  plants.put_only_sample_in("X1", "Stray")
  expect proposed(plants) == ["C for B repairs X1"]
  plants.cross("Kid", "X1", "D")
  expect proposed(plants).is_empty()
}

test "a swap isn't proposed if neither sample ends up where it belongs" {
  var plants = two_families()
  plants.founders("Stranger Loose")
  plants.cross("K1 K2", "Loose", "D")
  plants.declare("K1 K2", "X1", "D")
  plants.mislabel("X1", "Stranger")
  expect proposals.assess(study_of(plants), Standard {}, :swap(4, 9)) is not none
  expect not proposed(plants).any(line => line.starts_with("swap"))
}

test "a substitute for two families is two proposals, since it may suit one by chance" {
  var plants = two_families()
  plants.cross("Z1 Z2", "A", "C")
  plants.declare("Z1 Z2", "A", "B")
  plants.declare("Y1", "B", "D")
  expect proposed(plants) == ["C for B repairs Z1 Z2", "C for B repairs Y1"]
}

test "a rival may leave two more conflicts than the best, and three standard deviations" {
  best = Proposal {
    change: :swap(0, 1),
    repaired: [0],
    conflicts_left: 9,
    errors_expected: 0,
    conflicts_after: 9,
  }

  expect is_rival(Proposal { ..best, conflicts_left: 20 }, best)
  expect not is_rival(Proposal { ..best, conflicts_left: 21 }, best)
}
