fn mistake(text: Str) -> Text {
  _ = read(text, []) catch e { return "{e.line}: {e.message}" }
  "none"
}

const header = "plant,parent1,parent2,selfings\n"

test "sampled plants come first, and a parent needs no row" {
  pedigrees = read("Notes,Parent2,Parent1,Plant\nnew,Bo,Ada,Cy\n,,Cy,Di\n", ["Di", "Bo"])
  expect pedigrees.names == ["Di", "Bo", "Cy", "Ada"]
  expect pedigrees.listed == [2, 0]
  expect pedigrees.parentages
    == [Parentage { first: 2 }, Parentage {}, Parentage { first: 3, second: 1 }, Parentage {}]
}

test "a plant's number doesn't depend on its column" {
  expect read("{header}Cy,{each("Ada,Bo", "Bo,Ada")},\n", []).names == ["Cy", "Ada", "Bo"]
}

test "selfings may be left blank" {
  pedigrees = read("{header}Cy,Ada,Bo,5\nDi,Cy,Cy,\n", ["Cy", "Di"])
  expect pedigrees.parentages[0].selfings == 5 and pedigrees.parentages[0].selfed_parent() is none
  expect pedigrees.parentages[1].selfings == 0 and pedigrees.parentages[1].selfed_parent() == 0
}

test "a plant can't be declared as its own ancestor" {
  expect mistake("{header}Ada,Ada,Bo,\n") == "2: Ada is its own ancestor: Ada from Ada"
  expect mistake("{header}Ada,Bo,,\nBo,,Cy,\nCy,Ada,Ada,\n")
    == "2: Ada is its own ancestor: Ada from Bo from Cy from Ada"
}

test "a mistake in the pedigree file comes with its line" {
  expect mistake("plant,parent1\n") == "1: expected the columns plant, parent1 and parent2"
  expect mistake("plant,parent1,parent2,selfing\n")
    == `1: the column "selfing" isn't one of plant, parent1, parent2, selfings, notes`
  expect mistake("plant,parent1,parent2,Plant\n") == "1: two columns are called plant"
  expect mistake("{header}Cy,Ada,Bo,\nCy,Ada,Bo,\n") == "3: the plant Cy has two rows"
  expect mistake("{header},Ada,Bo,\n") == "2: a plant has no name"

  cell = each("F6", "-1", "99999999999999999999")
  expect mistake("{header}Cy,Ada,Bo,{cell}\n")
    == "2: selfings should be a number of generations, but is \"{cell}\""
}
