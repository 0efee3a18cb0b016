// Suggests the parent that a breeder left blank. This only reads the advice, so it can't change a
// verdict or an explanation.
import parallel
import ./advice { Advice }
import ./ancestry { Ancestry, Link }
import ./evidence { Standard }
import ./inheritance { Plant }
import ./standing { Standing }
import ./study { Study }
import ./tracing

const most_named = 3

// A plant that fits a blank, and the conflicts that it leaves the pedigree.
pub data Fit { parent: Plant, conflicts: Size }

// `named` are the best fits for the child's blank, and `has_more` says whether there are others.
pub data Offer { child: Plant, named: List<Fit> = [], has_more: Bool = false }

pub type Offers {
  // The advice's links and one for each plant that's named, so that there's no loop whichever
  // suggestions the office accepts.
  lineage: Ancestry,
  pub readonly all: List<Offer>,
}

// Whether the plant has a sample, and so has one of its parents, and the other is blank.
fn has_blank(current: Study, child: Plant) -> Bool {
  child < current.rows.size
    and current.parentages[child].parents() is [named]
    and named < current.rows.size
}

// Returns none unless the child's pedigree would be confirmed with `parent` written in its blank.
fn fit_of(current: Study, standard: Standard, child: Plant, parent: Plant) -> Fit? {
  trial = (child, current.parentages[child].filled_with(parent))
  tree = tracing.Tree { parentages: current.parentages, sample_count: current.rows.size, trial }
  cross = tree.cross_of(child)
  found = evidence.gather(current.rows, cross)
  if standard.verdict(current.rows, cross, found) is not :consistent | :reading_errors {
    return none
  }

  Fit { parent, conflicts: found.conflicts }
}

fn offer_for(
  current: Study,
  standard: Standard,
  standings: [Standing],
  lineage: Ancestry,
  child: Plant,
) -> Offer {
  if not has_blank(current, child) { return Offer { child } }
  is_in_line = lineage.line_of(child)
  tried = parallel.filled_by(current.rows.size, parent => {
    if is_in_line[parent] or standings[parent].is_suspect() { return none }
    fit_of(current, standard, child, parent)
  })

  ranked = tried.filter_map(fit => fit).sorted_by(fit => fit.conflicts)
  Offer { child, named: ranked.first_items(most_named), has_more: ranked.size > most_named }
}

// Returns an offer for each of `plants`, in their order. One without a blank has nobody named.
pub fn offers(suggested: Advice, plants: [Plant]) -> Offers {
  (current, standard) = (suggested.corrected, suggested.standard)
  standings = standing.of_samples(current, standard)
  var lineage = suggested.lineage, all = List<Offer>()
  for child in plants {
    offer = offer_for(current, standard, standings, lineage, child)
    if not offer.named.is_empty() {
      lineage = lineage.with_links(offer.named.map(fit => Link { child, parent: fit.parent }))
        else panic("no descendant is offered as a parent")
    }

    all.push(offer)
  }

  Offers { lineage, all }
}
