// The samples and the declared parents, with the evidence on each sampled plant's cross.
import parallel
import ./evidence { Evidence, Standard }
import ./inheritance { Cross, Plant, Row }
import ./pedigree { Parentage, Substitute }
import ./tracing

// `crosses` and `evidence` have an item for each sampled plant, as `rows` has.
pub type Study {
  pub readonly rows: List<Row>,
  pub readonly parentages: List<Parentage>,
  pub readonly crosses: List<Cross>,
  pub readonly evidence: List<Evidence>,
}

pub fn Study.new(take rows: List<Row>, take parentages: List<Parentage>) -> Study {
  crosses = tracing.crosses(parentages, rows.size)
  gathered = parallel.map(crosses, cross => evidence.gather(rows, cross))
  Study { rows, parentages, crosses, evidence: gathered }
}

pub fn Study.total_conflicts(self) -> Int { @evidence.sum(found => found.conflicts) }

// The plants whose crosses have more conflicts than reading errors explain.
pub fn Study.in_conflict(self, standard: Standard) -> List<Plant> {
  @crosses.map(cross => cross.child).filter(plant => standard.is_in_conflict(@evidence[plant]))
}

pub type Change = swap(Plant, Plant) | reparent(List<Plant>, Substitute)

pub fn Study.after(self, change: Change) -> Study {
  match change {
    :swap(a, b) => @swapped(a, b)
    :reparent(plants, substitute) => @reparented(plants, substitute)
  }
}

// The study as it would be if these two plants had each other's samples.
fn Study.swapped(self, a: Plant, b: Plant) -> Study {
  var rows = @rows, gathered = @evidence
  rows.swap(a, b)
  for plant, cross in @crosses {
    if cross.involves(a) or cross.involves(b) { gathered[plant] = evidence.gather(rows, cross) }
  }

  Study { rows, parentages: @parentages, crosses: @crosses, evidence: gathered }
}

// The study as it would be if these plants had been declared with the substitute.
fn Study.reparented(self, plants: [Plant], substitute: Substitute) -> Study {
  var parentages = @parentages, gathered = @evidence
  for plant in plants {
    parentages[plant] = parentages[plant].with_substitute(substitute)
  }

  crosses = tracing.crosses(parentages, @rows.size)
  for plant, cross in crosses {
    if cross != @crosses[plant] { gathered[plant] = evidence.gather(@rows, cross) }
  }

  Study { rows: @rows, parentages, crosses, evidence: gathered }
}
