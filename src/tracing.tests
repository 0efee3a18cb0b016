import ./pedigree

// Returns the cross of the plant X. Only X, A, B and C have samples, and they're numbered so.
fn traced(rows: Str) -> Cross {
  pedigrees = pedigree.read("plant,parent1,parent2,selfings\n{rows}", ["X", "A", "B", "C"])
  crosses(pedigrees.parentages, 4)[0]
}

test "sampled parents are the sides" {
  expect traced("X,A,B,\nA,B,C,") == Cross { child: 0, first: [1], second: [2], is_selfed: false }
  expect traced("X,A,A,\nA,B,C,") == Cross { child: 0, first: [1], second: [1], is_selfed: false }
}

test "selfings can be counted or written out" {
  line = Cross { child: 0, first: [1], second: [2], is_selfed: true }
  expect traced("X,A,B,2") == line
  expect traced("X,F2,F2,\nF2,F1,F1,\nF1,A,B,") == Cross { ..line, via: 5 }
  expect traced("X,F2,F2,0\nF2,A,B,1") == Cross { ..line, via: 4 }
}

test "an unsampled parent stands for its own parents" {
  expect traced("X,F1,C,\nF1,A,B,3")
    == Cross { child: 0, first: [1, 2], second: [3], is_selfed: false }
}

test "a side with an unknown ancestor is empty" {
  rows = each("X,A,,", "X,A,Old,", "X,A,F1,\nF1,B,,", "X,A,F1,\nF1,B,Old,")
  expect traced(rows) == Cross { child: 0, first: [1], second: [], is_selfed: false }
}

test "the declarations behind a cross stop at samples, and at a side that's unknown" {
  rows = "X,F2,F2\nF2,F1,Old\nF1,A,B\nOld,C,\nA,B,C"
  pedigrees = pedigree.read("plant,parent1,parent2\n{rows}", ["X", "A", "B", "C"])
  behind = Tree { parentages: pedigrees.parentages, sample_count: 4 }.declarations_behind(0)
  expect behind.map(plant => pedigrees.names[plant]) == ["X", "F2", "F1"]
}
