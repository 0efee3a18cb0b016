// Suggests the parent that a breeder left blank. This only reads the advice, so it can't change a
// verdict or an explanation.
import parallel
import ./advice { Advice }
import ./ancestry { Ancestry, Link }
import ./evidence
import ./inheritance { Cross, Plant }
import ./pedigree { Parentage }
import ./standards { Standard }
import ./standing { Standing }
import ./study { Study }
import ./verdicts

const most_named = 3

// A plant that fits a blank, and the conflicts that it leaves the pedigree.
pub data Fit { parent: Plant, conflicts: Size }

// `fits` are for the child's blank, with the best first. The report names those in `named`.
pub data Offer { child: Plant, fits: List<Fit>, named: List<Plant> = [] }

pub fn Offer.has_more(self) -> Bool { @fits.size > most_named }

pub type Offers {
  // The advice's links and one for each plant that's named, so that there's no loop whichever
  // suggestions the office accepts.
  lineage: Ancestry,
  pub readonly all: List<Offer>,
}
  claim every offer in @all { offer.is_linked(@lineage.links) }

// Whether the plant has a sample, and so has one of its parents, and the other is blank.
fn has_blank(current: Study, child: Plant) -> Bool {
  claim result == is_open(current, child)

  child < current.rows.size
    and current.parentages[child].parents() is [named]
    and named < current.rows.size
}

// Returns none unless the child's pedigree would be confirmed with `parent` written in its blank.
fn fit_of(current: Study, standard: Standard, child: Plant, parent: Plant) -> Fit? {
  proved require is_open(current, child), parent < current.rows.size

  claim (result is not none) == is_confirmed_with(current, standard, child, parent)
  claim if result is some(fit) {
    fit.parent == parent and fit.is_true(current, standard, child)
  }

  trial = (child, current.parentages[child].filled_with(parent))
  cross = current.tree(trial).cross_of(child)
  found = try standard.gather_unless_ruled_out(current.rows, cross)
  if verdicts.of_cross(standard, current.rows, cross, found) is not :consistent | :reading_errors {
    return none
  }

  Fit { parent, conflicts: found.conflicts }
}

// Tries each sampled plant in the child's blank, apart from those that `is_barred` flags.
fn ranked_fits(current: Study, standard: Standard, child: Plant, is_barred: [Bool]) -> List<Fit> {
  proved require is_open(current, child), is_barred.size == current.rows.size

  claim every fit in result {
    fit.is_true(current, standard, child) and not is_barred[fit.parent]
  }

  claim every parent in 0..is_barred.size {
    if not is_barred[parent] and is_confirmed_with(current, standard, child, parent) {
      any fit in result { fit.parent == parent }
    }
  }

  claim every i in 1..result.size { result[i - 1].conflicts <= result[i].conflicts }

  var fits = List<Fit>()
  for parent in 0..current.rows.size {
    if is_barred[parent] { continue }
    if fit_of(current, standard, child, parent) is some(fit) { fits.push(fit) }
  }

  fits.sorted_by(fit => fit.conflicts)
}

fn offer_for(suggested: Advice, standings: [Standing], child: Plant) -> Offer {
  claim result.child == child and result.named.is_empty()
  claim every fit in result.fits {
    fit.is_true(suggested.revised.corrected, suggested.standard, child)
  }

  current = suggested.revised.corrected
  if not has_blank(current, child) { return Offer { child, fits: [] } }
  is_in_line = suggested.lineage.line_of(child)
  is_barred =
    List.filled_by(current.rows.size, plant => is_in_line[plant] or standings[plant].is_suspect())
  Offer { child, fits: ranked_fits(current, suggested.standard, child, is_barred) }
}

// Names the best of the other fits that closes no loop, if there is one, and records its link.
fn Offer.name_next(edit self, edit lineage: Ancestry) {
  claim @child == old @child and @fits == old @fits
  claim (old lineage.links).is_prefix_of(lineage.links)
  claim if (old self).is_linked(old lineage.links) { @is_linked(lineage.links) }
  claim if (old self).names_only_fits() { @names_only_fits() }

  if @named.size == @fits.size { return }
  is_in_line = lineage.line_of(@child)
  next =
    @fits.first_where(fit => not is_in_line[fit.parent] and not @named.has(fit.parent)) else return
  lineage = lineage.with_links([Link { child: @child, parent: next.parent }])
    else panic("only a descendant closes a loop")
  @named.push(next.parent)
}

// Returns an offer for each of `plants`, in their order. One without a blank has no fits.
pub fn offers(suggested: Advice, plants: [Plant]) -> Offers {
  claim suggested.lineage.links.is_prefix_of(result.lineage.links)
  claim every offer in result.all {
    every parent in offer.named {
      is_confirmed_with(suggested.revised.corrected, suggested.standard, offer.child, parent)
    }
  }

  standings = standing.of_samples(suggested.revised.corrected, suggested.standard)
  var lineage = suggested.lineage
  var all = parallel.map(plants, child => offer_for(suggested, standings, child))

  // A plant's own offspring can be among its lesser fits, and naming it would keep the plant from
  // being named as that one's parent. So each blank gets one name before any gets another.
  for _ in 0..most_named {
    for edit offer in all { offer.name_next(edit lineage) }
  }

  Offers { lineage, all }
}

// ## What the claims mean

spec fn Offer.is_linked(self, links: [Link]) -> Bool {
  every parent in @named { links.has(Link { child: @child, parent }) }
}

spec fn Offer.names_only_fits(self) -> Bool {
  every parent in @named {
    any fit in @fits { fit.parent == parent }
  }
}

spec fn is_open(current: Study, child: Plant) -> Bool {
  if child >= current.rows.size or child >= current.parentages.size { return false }
  match (current.parentages[child].first, current.parentages[child].second) {
    (some(named), none) | (none, some(named)) => named < current.rows.size
    else => false
  }
}

// The child's cross, with `parent` in the blank, and the named parent and the selfings as they are.
spec fn cross_with(parentage: Parentage, child: Plant, parent: Plant) -> Cross {
  Cross {
    child,
    first: [parentage.first else parent],
    second: [parentage.second else parent],
    is_selfed: parentage.selfings > 0,
  }
}

// Whether that cross meets the rules for "consistent" or "reading errors".
spec fn is_confirmed_with(current: Study, standard: Standard, child: Plant, parent: Plant) -> Bool {
  if not is_open(current, child) or parent >= current.rows.size { return false }
  cross = cross_with(current.parentages[child], child, parent)
  not standard.is_condemned(current.rows, cross)
    and standard.has_enough(current.rows, cross, :both)
    and verdicts.is_telling(standard, current.rows, cross)
}

spec fn Fit.is_true(self, current: Study, standard: Standard, child: Plant) -> Bool {
  is_confirmed_with(current, standard, child, @parent)
    and @conflicts == evidence.conflict_count(
      current.rows,
      cross_with(current.parentages[child], child, @parent),
    )
}
