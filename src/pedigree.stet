// The breeders' declarations, and the file that they come in.
import ./ancestry { Ancestry, Link }
import ./inheritance { Plant }
import ./sheet { Mistake }

// `selfings` is the number of generations of selfing between the cross and the plant.
pub data Parentage { first: Plant? = none, second: Plant? = none, selfings: Size = 0 }

pub spec fn Parentage.names(self, parent: Plant) -> Bool { @first == parent or @second == parent }

// Whether there's a link from each plant to each of its parents.
pub spec fn are_linked(parentages: [Parentage], links: [Link]) -> Bool {
  every child in 0..parentages.size, parent: Plant {
    if parentages[child].names(parent) { links.has(Link { child, parent }) }
  }
}

// They're sorted, so that no search or tie depends on which was written first.
pub fn Parentage.parents(self) -> List<Plant> {
  claim every plant: Plant { result.has(plant) == @names(plant) }

  match (@first, @second) {
    (some(one), some(other)) => [min(one, other), max(one, other)]
    (some(only), none) | (none, some(only)) => [only]
    (none, none) => []
  }
}

pub fn Parentage.is_declared(self) -> Bool { @first is not none or @second is not none }

// The parent, if it was bred with itself.
pub fn Parentage.selfed_parent(self) -> Plant? {
  if @first == @second { @first } else { none }
}

// The parentage with `parent` written where one is blank.
pub fn Parentage.filled_with(self, parent: Plant) -> Parentage {
  Parentage { first: @first else parent, second: @second else parent, selfings: @selfings }
}

pub type Role =
  | parent           // One of two different parents.
  | selfed_parent    // Both parents of a selfing.
  | half_of_selfing  // One parent of a selfing, which was really a cross.

// Another plant in place of a declared parent.
pub data Substitute { from: Plant, to: Plant, role: Role }

pub fn Parentage.roles(self) -> List<Role> {
  if @selfed_parent() is none { [:parent] } else { [:selfed_parent, :half_of_selfing] }
}

// Whether `after` differs just as the report words the substitute. The other parent and the
// selfings stay, and half of a selfing keeps the declared parent on its first side.
pub spec fn Substitute.leads(self, before: Parentage, after: Parentage) -> Bool {
  keeps_first = before.first != @from or @role is :half_of_selfing
  after.selfings == before.selfings
    and (if keeps_first { after.first == before.first } else { after.first == @to })
    and (if before.second != @from { after.second == before.second } else { after.second == @to })
}

pub fn Parentage.with_substitute(self, substitute: Substitute) -> Parentage {
  claim substitute.leads(self, result)
  claim every parent: Plant {
    if result.names(parent) { @names(parent) or parent == substitute.to }
  }

  Substitute { from, to, role } = substitute
  Parentage {
    first: if @first == from and role is not :half_of_selfing { to } else { @first },
    second: if @second == from { to } else { @second },
    selfings: @selfings,
  }
}

pub type Pedigree {
  pub readonly names: List<Text>,
  pub readonly parentages: List<Parentage>,
  pub readonly sample_count: Size,   // The plants with lower numbers have samples.
  pub readonly listed: List<Plant>,  // The plants that have a row, in the file's order.
  pub readonly ancestry: Ancestry,
}
  claim are_linked(@parentages, @ancestry.links)

data Columns { plant: Size, first: Size, second: Size, selfings: Size? }

const column_names: List<Text> = ["plant", "parent1", "parent2", "selfings", "notes"]

// An unknown column is refused, since a misspelled "selfings" would condemn every selfed line.
fn read_header(cells: [Str], line: Size) -> Columns {
  names = cells.map(cell => cell.lower_ascii())
  for at, name in names {
    if not column_names.has(name) {
      fail Mistake { line, message: "the column \"{name}\" isn't one of {column_names.join(", ")}" }
    }

    if names[..at].has(name) {
      fail Mistake { line, message: "two columns are called {name}" }
    }
  }

  column = ["plant", "parent1", "parent2"].map(name => names.find_where(each => each == name))
  [some(plant), some(first), some(second)] = column
    else fail Mistake { line, message: "expected the columns plant, parent1 and parent2" }

  Columns { plant, first, second, selfings: names.find_where(name => name == "selfings") }
}

fn read_selfings(cell: Str, line: Size) -> Size {
  if cell.is_empty() { return 0 }
  if cell.to_int() is some(count) and Size.of(count) is some(selfings) { return selfings }
  fail Mistake { line, message: "selfings should be a number of generations, but is \"{cell}\"" }
}

// Returns the plant's number, and gives it the next one if it's new.
fn number(edit numbers: Map<Text, Plant>, name: Str, line: Size) -> Plant {
  sheet.check_name(name, "plant", line)
  next = numbers.size
  numbers.get_or_insert(name, next)
}

fn read_parent(edit numbers: Map<Text, Plant>, cell: Str, line: Size) -> Plant? {
  if cell.is_empty() { none } else { number(edit numbers, cell, line) }
}

data Declaration { line: Size, parentage: Parentage }

fn assemble(take names: List<Text>, sample_count: Size, rows: Map<Plant, Declaration>) -> Pedigree {
  var parentages = List.filled(names.size, Parentage {}), links = List<Link>()
  for child, row in rows {
    parentages[child] = row.parentage
    links.extend(row.parentage.parents().map(parent => Link { child, parent }))
  }

  ancestry = Ancestry.of(names.size, links) catch found {
    start = found.plants[0]
    row = rows.get(start) else panic("a plant with a parent has a row")
    path = (found.plants + [start]).map(plant => names[plant]).join(" from ")
    fail Mistake { line: row.line, message: "{names[start]} is its own ancestor: {path}" }
  }

  Pedigree { names, parentages, sample_count, listed: rows.keys(), ancestry }
}

// `samples` are the names in the laboratory's file, which are all different.
pub fn read(text: Str, samples: [Text]) -> Pedigree {
  var numbers = Map<Text, Plant>(), rows = Map<Plant, Declaration>(), header: Columns? = none
  for plant, name in samples { numbers[name] = plant }

  sheet.each_row(text, (line, cells) => {
    columns = header else {
      header = read_header(cells, line)
      return
    }

    name = cells[columns.plant]
    plant = number(edit numbers, name, line)
    if rows.has(plant) {
      fail Mistake { line, message: "the plant {name} has two rows" }
    }

    // New parents are numbered by name, since numbers settle ties and the columns' order mustn't.
    (first, second) = (cells[columns.first], cells[columns.second])
    if second < first { _ = read_parent(edit numbers, second, line) }
    parentage = Parentage {
      first: read_parent(edit numbers, first, line),
      second: read_parent(edit numbers, second, line),
      selfings: if columns.selfings is some(at) { read_selfings(cells[at], line) } else { 0 },
    }

    rows[plant] = Declaration { line, parentage }
  })

  assemble(numbers.keys(), samples.size, rows)
}
