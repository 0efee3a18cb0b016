// Who descends from whom. An Ancestry can't be made with a plant that is its own ancestor.
import graph
import ./inheritance { Plant }

pub data Link { child: Plant, parent: Plant }

// Each plant has the next as a parent, and the last has the first.
pub data Loop { plants: List<Plant> }

pub type Ancestry { pub readonly links: List<Link>, parents: graph.Graph, oldest_first: List<u32> }
  claim every link in @links {
    place(@oldest_first, link.parent) < place(@oldest_first, link.child)
  }

spec fn place(order: [u32], plant: Plant) -> Int {
  order.find_where(each => each == plant) else order.size
}

// Going from a plant to a parent, and on to a parent of that, never leads back to the plant.
pub proof fn has_no_loop(ancestry: Ancestry, path: [Plant]) {
  require path.size >= 2
  require every i in 1..path.size {
    ancestry.links.has(Link { child: path[i - 1], parent: path[i] })
  }

  claim path[0] != path[path.size - 1]

  prove every i in 1..path.size {
    place(ancestry.oldest_first, path[i]) < place(ancestry.oldest_first, path[0])
  }
}

pub fn Ancestry.of(plant_count: Size, take links: List<Link>) -> Ancestry {
  claim if succeeds { result.links == old links }

  edges: List<(Int, Int)> = links.map(link => (Int(link.child), Int(link.parent)))
  parents = graph.Graph.from_edges(plant_count, edges) else panic("links join known plants")
  oldest_first = parents.reverse_toposort() catch cycle {
    fail Loop { plants: cycle.nodes.map(node => Plant(node)) }
  }

  prove every i in 0..links.size {
    place(oldest_first, links[i].parent) < place(oldest_first, links[i].child)
  } by {
    prove parents.has_edge(links[i].child, u32.wrap(links[i].parent))
  }

  Ancestry { links, parents, oldest_first }
}

// Returns none if the new links would make a plant its own ancestor.
pub fn Ancestry.with_links(self, more: [Link]) -> Ancestry? {
  claim if result is some(larger) { larger.links == @links + more }

  Ancestry.of(@parents.node_count, copy @links + more) catch _ { return none }
}

// A flag for each plant, which is set for `ancestor` itself and for all that descend from it.
pub fn Ancestry.line_of(self, ancestor: Plant) -> List<Bool> {
  @parents.ancestors(List.filled_by(@parents.node_count, plant => plant == ancestor))
}

test "a link is refused if it closes a loop" {
  lineage = Ancestry.of(4, [Link { child: 1, parent: 0 }, Link { child: 2, parent: 1 }])
  expect lineage.line_of(1) == [false, true, true, false]
  expect lineage.with_links([Link { child: 0, parent: each(0, 1, 2) }]) is none
  expect lineage.with_links([Link { child: 0, parent: 3 }]) is not none
  expect lineage.with_links([Link { child: 0, parent: 3 }, Link { child: 3, parent: 2 }]) is none
}
