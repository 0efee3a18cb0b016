// Loads a nursery's files as the program would.
import ./lab
import ./nursery { Nursery }
import ./pedigree { Pedigree }
import ./study { Study }

pub fn pedigree_of(plants: Nursery) -> Pedigree {
  pedigree.read(plants.pedigree_file(), lab.read(plants.marker_file()).samples)
}

pub fn study_of(plants: Nursery) -> Study {
  Study(lab.read(plants.marker_file()).rows, pedigree_of(plants).parentages)
}
