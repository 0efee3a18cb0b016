// The samples and the declared parents, with the evidence on each sampled plant's cross.
import parallel
import ./evidence { Evidence }
import ./inheritance { Against, Cross, Outcome, Plant, Row }
import ./pedigree { Parentage, Substitute }
import ./standards { Standard }
import ./tracing { Tree }

// `crosses` and `evidence` have an item for each sampled plant, as `rows` has.
pub type Study {
  pub readonly rows: List<Row>,
  pub readonly parentages: List<Parentage>,
  pub readonly crosses: List<Cross>,
  pub readonly evidence: List<Evidence>,
  pub readonly verified: Set<Plant>,  // The plants whose samples a new one has verified.
}
  // A change gathers evidence again only for the crosses that it affects, and misses none.
  claim @crosses.size == @rows.size and @evidence.size == @crosses.size
  claim every plant in 0..@crosses.size { @evidence[plant].is_for(@rows, @crosses[plant]) }
  claim every plant in 0..@crosses.size { @crosses[plant].child == plant }
  claim @crosses == tracing.crosses(@parentages, @rows.size)

pub fn Study.new(
  take rows: List<Row>,
  take parentages: List<Parentage>,
  take verified: Set<Plant> = Set(),
) -> Study {
  claim result.rows == old rows and result.parentages == old parentages
  claim identical(result.verified, old verified)
  claim every plant in 0..result.crosses.size {
    result.evidence[plant] == evidence.gather(result.rows, result.crosses[plant])
  }

  crosses = tracing.crosses(parentages, rows.size)
  gathered = parallel.map(crosses, cross => evidence.gather(rows, cross))
  Study { rows, parentages, crosses, evidence: gathered, verified }
}

// The pedigrees for tracing a cross, perhaps with a trial parentage for one plant.
pub fn Study.tree(self, trial: (Plant, Parentage)? = none) -> Tree {
  Tree { parentages: @parentages, sample_count: @rows.size, trial }
}

pub fn Study.total_conflicts(self) -> Int {
  claim result == total(@rows, @crosses)

  @evidence.sum(found => found.conflicts)
}

// The plants whose crosses have more conflicts than reading errors explain.
pub fn Study.in_conflict(self, standard: Standard) -> List<Plant> {
  claim every plant: Plant {
    result.has(plant) == (plant < @evidence.size and standard.condemns(@evidence[plant]))
  }

  @crosses.map(cross => cross.child).filter(plant => standard.is_in_conflict(@evidence[plant]))
}

pub type Change = swap(Plant, Plant) | reparent(List<Plant>, Substitute)

pub fn Study.moves_verified(self, change: Change) -> Bool {
  change is :swap(a, b) and (@verified.has(a) or @verified.has(b))
}

pub fn Study.after(self, change: Change) -> Study {
  claim result.rows.size == @rows.size and identical(result.verified, @verified)
  claim if change is :swap(a, b) {
    result.rows == exchanged(@rows, a, b)
      and result.crosses == @crosses
      and result.parentages == @parentages
  }

  claim if change is :reparent(plants, substitute) {
    result.rows == @rows
      and gain_only(@parentages, result.parentages, plants, substitute.to)
      and are_reparented(@parentages, result.parentages, plants, substitute)
  }

  match change {
    :swap(a, b) => @swapped(a, b)
    :reparent(plants, substitute) => @reparented(plants, substitute)
  }
}

// The study as it would be if these two plants had each other's samples.
fn Study.swapped(self, a: Plant, b: Plant) -> Study {
  claim result.rows == exchanged(@rows, a, b) and result.crosses == @crosses
  claim result.parentages == @parentages and identical(result.verified, @verified)

  var rows = copy @rows, gathered = copy @evidence
  rows.swap(a, b)
  for plant, cross in @crosses {
    // The crosses so far are up to date, whether or not they were gathered again.
    invariant every i in 0..plant { gathered[i].is_for(rows, @crosses[i]) }

    if cross.involves(a) or cross.involves(b) {
      gathered[plant] = evidence.gather(rows, cross)
    } else {
      proof others_are_unaffected(@rows, cross, a, b)
    }
  }

  Study {
    rows,
    parentages: copy @parentages,
    crosses: copy @crosses,
    evidence: gathered,
    verified: copy @verified,
  }
}

// The study as it would be if these plants had been declared with the substitute.
fn Study.reparented(self, plants: [Plant], substitute: Substitute) -> Study {
  claim result.rows == @rows and gain_only(@parentages, result.parentages, plants, substitute.to)
  claim are_reparented(@parentages, result.parentages, plants, substitute)
  claim identical(result.verified, @verified)

  var parentages = copy @parentages, gathered = copy @evidence
  for plant in plants {
    parentages[plant] = parentages[plant].with_substitute(substitute)
  }

  crosses = tracing.crosses(parentages, @rows.size)
  for plant, cross in crosses {
    if cross != @crosses[plant] { gathered[plant] = evidence.gather(@rows, cross) }
  }

  Study { rows: copy @rows, parentages, crosses, evidence: gathered, verified: copy @verified }
}

// ## What the claims mean

pub spec fn total(rows: [Row], crosses: [Cross]) -> Int {
  crosses.sum(cross => evidence.conflict_count(rows, cross))
}

pub spec fn exchanged(rows: [Row], a: Plant, b: Plant) -> [Row] {
  if a >= rows.size or b >= rows.size { return rows }
  rows.with_item_at(a, rows[b]).with_item_at(b, rows[a])
}

// Whether exchanging two samples leaves fewer conflicts, when every cross is counted afresh.
pub spec fn Study.is_helped_by_swap(self, a: Plant, b: Plant) -> Bool {
  opaque
  total(exchanged(@rows, a, b), @crosses) < total(@rows, @crosses)
}

pub spec fn are_unverified(plants: [Plant], verified: Set<Plant>) -> Bool {
  every plant in plants { not verified.has(plant) }
}

// Whether the only new parent is `parent`, and only `plants` have it.
pub spec fn gain_only(
  before: [Parentage],
  after: [Parentage],
  plants: [Plant],
  parent: Plant,
) -> Bool {
  after.size == before.size and every child in 0..after.size, named: Plant {
    if after[child].names(named) {
      before[child].names(named) or (named == parent and plants.has(child))
    }
  }
}

// Whether each of `plants` has the substitute, and nothing else has changed.
pub spec fn are_reparented(
  before: [Parentage],
  after: [Parentage],
  plants: [Plant],
  substitute: Substitute,
) -> Bool {
  after.size == before.size and every child in 0..after.size {
    if plants.has(child) {
      substitute.leads(before[child], after[child])
    } else {
      after[child] == before[child]
    }
  }
}

proof fn others_are_unaffected(rows: [Row], cross: Cross, a: Plant, b: Plant) {
  require cross.child != a and not cross.first.has(a) and not cross.second.has(a)
  require cross.child != b and not cross.first.has(b) and not cross.second.has(b)

  claim evidence.conflict_count(exchanged(rows, a, b), cross)
    == evidence.conflict_count(rows, cross)
  claim every found: Evidence {
    found.is_for(exchanged(rows, a, b), cross) == found.is_for(rows, cross)
  }

  prove every marker: Int {
    inheritance.is_conflict(exchanged(rows, a, b), cross, marker)
      == inheritance.is_conflict(rows, cross, marker)
  }

  prove every against: Against, marker: Int {
    inheritance.outcome_at(exchanged(rows, a, b), cross, against, marker)
      == inheritance.outcome_at(rows, cross, against, marker)
  }

  prove every against: Against, outcome: Outcome, count: Int {
    evidence.outcome_count(exchanged(rows, a, b), cross, against, outcome, count)
      == evidence.outcome_count(rows, cross, against, outcome, count)
  }
}
