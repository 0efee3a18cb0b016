// Loads a nursery's files as the program would.
import ./advice { Advice }
import ./findings { Finding }
import ./inheritance { Cross }
import ./lab
import ./nursery { Nursery }
import ./pedigree { Pedigree }
import ./report { Report }
import ./standards { Standard }
import ./study { Study }

pub fn results_in(marker_file: Str) -> lab.Results {
  var reader = lab.Reader()
  reader.read(marker_file)
}

pub fn pedigree_of(plants: Nursery) -> Pedigree {
  pedigree.read(plants.pedigree_file(), results_in(plants.marker_file()).samples)
}

// `verified` has names that are separated by spaces, here and below.
fn study_from(results: lab.Results, pedigrees: Pedigree, verified: Str) -> Study {
  numbers: List<Size> = verified.words().map(name => {
    results.samples.find_where(each => each == name) else panic("{name} has no sample")
  })

  Study(results.rows, pedigrees.parentages, Set.of(numbers))
}

pub fn study_of(plants: Nursery, verified: Str = "") -> Study {
  study_from(results_in(plants.marker_file()), pedigree_of(plants), verified)
}

pub fn advice_of(plants: Nursery, verified: Str = "") -> Advice {
  advice.advise(study_of(plants, verified), pedigree_of(plants).ancestry, Standard {})
}

pub fn findings_on(plants: Nursery, verified: Str = "") -> List<Finding> {
  suggested = advice_of(plants, verified)
  findings.all(pedigree_of(plants), suggested, has_resample_file: not verified.is_empty())
}

pub fn report_on_files(pedigree_file: Str, marker_file: Str, verified: Str = "") -> Text {
  results = results_in(marker_file)
  pedigrees = pedigree.read(pedigree_file, results.samples)
  given = study_from(results, pedigrees, verified)
  suggested = advice.advise(given, pedigrees.ancestry, Standard {})
  Report { pedigree: pedigrees, markers: results.markers, advice: suggested }.text()
}

pub fn report_on(plants: Nursery, verified: Str = "") -> Text {
  report_on_files(plants.pedigree_file(), plants.marker_file(), verified)
}

// The study that the explanation or the finding at this place starts from. It makes the first
// choice of each explanation above by hand, and doesn't use the advice's own revision.
pub fn study_before(suggested: Advice, at: Size) -> Study {
  var current = suggested.given
  for explanation in suggested.explanations.first_items(at) {
    current = current.after(explanation.choices[0].change)
  }

  current
}

pub fn is_rejected(current: Study, cross: Cross) -> Bool {
  Standard {}.is_in_conflict(current.evidence[cross.child])
}

// The founders A, B, C and D, with X1 and X2 from A x B, and Y1 and Y2 from C x D.
pub fn two_families() -> Nursery {
  var plants = Nursery()
  plants.founders("A B C D")
  plants.cross("X1 X2", "A", "B")
  plants.cross("Y1 Y2", "C", "D")
  plants
}
