// Whole reports on samples that may have been exchanged.
import server/scenarios
import ../main { expect_report }

test "an exchange and a new parent that fit equally well are both listed" with scenarios {
  pedigrees = """
    plant,parent1,parent2,selfings
    Elm,Amber,Birch,
    """
  calls = """
    sample,m1,m2,m3,m4,m5,m6,m7,m8,m9,m10,m11,m12
    Amber,1/1,1/1,1/1,1/1,1/1,1/1,1/1,1/1,1/1,1/1,1/1,1/1
    Birch,3/3,3/3,3/3,3/3,3/3,3/3,3/3,3/3,3/3,3/3,3/3,3/3
    Coral,2/2,2/2,2/2,2/2,2/2,2/2,2/2,2/2,2/2,2/2,2/2,2/2
    Elm,1/2,1/2,1/2,1/2,1/2,1/2,1/2,1/2,1/2,1/2,1/2,1/2
    """
  expected = """
    Checked 1 pedigree against 4 samples and 12 markers.
      consistent           0
      reading errors       0
      in conflict          1
      not enough evidence  0

    Explanations (each assumes the first suggestion of those above it)
      1. Wrong parent or mislabeled sample
         In conflict: Elm.
         The markers allow any one of these. The first fits best.
         - Exchange the samples of Birch and Coral. Total conflicts fall from 12 to 0.
         - Replace Birch with Coral as a parent of Elm. Total conflicts fall from 12 to 0.
         Or the sample of Birch is a stray, since this doesn't show where it belongs.

    Samples that no pedigree names
      Coral

    Pedigrees as declared
      plant  parents        agree  conflict  verdict
      Elm    Amber x Birch      0        12  in conflict

    """
  expect_report(pedigrees, calls, expected, exit_code: 1)
}

test "an exchange with a spare sample leaves the old one in doubt" with scenarios {
  pedigrees = """
    plant,parent1,parent2,selfings
    Elm,Amber,Birch,
    Fern,Amber,Birch,
    """
  calls = """
    sample,m1,m2,m3,m4,m5,m6,m7,m8,m9,m10,m11,m12
    Amber,1/2,1/2,1/2,1/2,1/2,1/2,1/2,1/2,1/2,1/2,1/2,1/2
    Birch,3/4,3/4,3/4,3/4,3/4,3/4,3/4,3/4,3/4,3/4,3/4,3/4
    Elm,9/9,9/9,9/9,9/9,9/9,9/9,9/9,9/9,9/9,9/9,9/9,9/9
    Fern,1/3,1/3,1/3,1/3,1/3,1/3,1/3,1/3,1/3,1/3,1/3,1/3
    Spare,2/4,2/4,2/4,2/4,2/4,2/4,2/4,2/4,2/4,2/4,2/4,2/4
    """
  expected = """
    Checked 2 pedigrees against 5 samples and 12 markers.
      consistent           1
      reading errors       0
      in conflict          1
      not enough evidence  0

    Explanations (each assumes the first suggestion of those above it)
      1. Exchanged or mislabeled samples
         In conflict: Elm.
         Exchange the samples of Elm and Spare. Total conflicts fall from 12 to 0.
         Or the sample of Elm is a stray, since this doesn't show where it belongs.

    Samples that no pedigree names
      Spare

    Pedigrees as declared
      plant  parents        agree  conflict  verdict
      Elm    Amber x Birch      0        12  in conflict
      Fern   Amber x Birch     12         0  consistent

    """
  expect_report(pedigrees, calls, expected, exit_code: 1)
}
