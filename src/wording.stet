// Phrases that several parts of the report use.
import ./inheritance { Plant }
import ./pedigree { Parentage, Pedigree }

// Lists them as in "Ada, Bo and Cy".
pub fn listed(items: [Text]) -> Text {
  last = items.last() else return ""
  if items.size == 1 { last } else { "{items[..items.size - 1].join(", ")} and {last}" }
}

pub fn names(pedigrees: Pedigree, plants: [Plant]) -> Text {
  listed(plants.map(plant => pedigrees.names[plant]))
}

fn parent_name(pedigrees: Pedigree, parent: Plant?) -> Str {
  if parent is some(plant) { pedigrees.names[plant] } else { "?" }
}

pub fn parents(pedigrees: Pedigree, parentage: Parentage) -> Text {
  cross = if parentage.selfed_parent() is some(parent) {
    "{pedigrees.names[parent]} selfed"
  } else {
    "{parent_name(pedigrees, parentage.first)} x {parent_name(pedigrees, parentage.second)}"
  }

  if parentage.selfings == 0 { return cross }
  "{cross}, then {parentage.selfings.with_noun("selfing", "selfings")}"
}

pub fn markers(count: Int) -> Text { count.with_noun("marker", "markers") }
