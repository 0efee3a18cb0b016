// Loads a nursery's files as the program would.
import ./advice { Advice }
import ./lab
import ./nursery { Nursery }
import ./pedigree { Pedigree }
import ./standards { Standard }
import ./study { Study }

pub fn results_in(marker_file: Str) -> lab.Results {
  var reader = lab.Reader()
  reader.read(marker_file)
}

pub fn pedigree_of(plants: Nursery) -> Pedigree {
  pedigree.read(plants.pedigree_file(), results_in(plants.marker_file()).samples)
}

// `verified` has names that are separated by spaces, here and below.
pub fn study_of(plants: Nursery, verified: Str = "") -> Study {
  results = results_in(plants.marker_file())
  numbers: List<Size> = verified.words().map(name => {
    results.samples.find_where(each => each == name) else panic("{name} has no sample")
  })

  Study(results.rows, pedigree_of(plants).parentages, Set.of(numbers))
}

pub fn advice_of(plants: Nursery, verified: Str = "") -> Advice {
  advice.advise(study_of(plants, verified), pedigree_of(plants).ancestry, Standard {})
}

// The founders A, B, C and D, with X1 and X2 from A x B, and Y1 and Y2 from C x D.
pub fn two_families() -> Nursery {
  var plants = Nursery()
  plants.founders("A B C D")
  plants.cross("X1 X2", "A", "B")
  plants.cross("Y1 Y2", "C", "D")
  plants
}
