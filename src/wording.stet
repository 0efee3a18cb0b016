// Phrases that several parts of the report use.
import ./inheritance { Plant }
import ./pedigree { Parentage, Pedigree }

// Lists them as in "Ada, Bo and Cy".
pub fn listed(items: [Text]) -> Text {
  last = items.last() else return ""
  if items.size == 1 { last } else { "{items[..items.size - 1].join(", ")} and {last}" }
}

pub fn names(family: Pedigree, plants: [Plant]) -> Text {
  listed(plants.map(plant => family.names[plant]))
}

fn parent_name(family: Pedigree, parent: Plant?) -> Str {
  if parent is some(plant) { family.names[plant] } else { "?" }
}

pub fn parents(family: Pedigree, parentage: Parentage) -> Text {
  cross = if parentage.selfed_parent() is some(parent) {
    "{family.names[parent]} selfed"
  } else {
    "{parent_name(family, parentage.first)} x {parent_name(family, parentage.second)}"
  }

  if parentage.selfings == 0 { return cross }
  "{cross}, then {parentage.selfings.with_noun("selfing", "selfings")}"
}

pub fn markers(count: Int) -> Text { count.with_noun("marker", "markers") }
