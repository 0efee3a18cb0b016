// Whole reports on a stray sample, and on the relatives that may confirm one.
import server/scenarios
import ../main { expect_report }

test "conflicts behind an unsampled hybrid may be either parent's sample, or its cross"
    with scenarios {
  pedigrees = """
    plant,parent1,parent2,selfings
    Hybrid,Amber,Birch,
    Elm,Hybrid,Coral,
    Fern,Hybrid,Dune,
    Gale,Coral,Dune,
    """
  calls = """
    sample,m1,m2,m3,m4,m5,m6,m7,m8,m9,m10,m11,m12
    Amber,1/1,1/1,1/1,1/1,1/1,1/1,1/1,1/1,1/1,1/1,1/1,1/1
    Birch,2/2,2/2,2/2,2/2,2/2,2/2,2/2,2/2,2/2,2/2,2/2,2/2
    Coral,3/3,3/3,3/3,3/3,3/3,3/3,3/3,3/3,3/3,3/3,3/3,3/3
    Dune,4/4,4/4,4/4,4/4,4/4,4/4,4/4,4/4,4/4,4/4,4/4,4/4
    Elm,1/3,1/3,1/3,1/3,1/3,1/3,9/3,9/3,9/3,9/3,9/3,9/3
    Fern,9/4,9/4,9/4,9/4,9/4,9/4,1/4,1/4,1/4,1/4,1/4,1/4
    Gale,3/4,3/4,3/4,3/4,3/4,3/4,3/4,3/4,3/4,3/4,3/4,3/4
    """
  expected = """
    Checked 4 pedigrees against 7 samples and 12 markers.
      consistent           1
      reading errors       0
      in conflict          2
      not enough evidence  1

    Explanations (each assumes the first suggestion of those above it)
      1. Wrong parent or mislabeled sample
         In conflict: Elm and Fern.
         The samples of Amber and Birch are in all of these crosses, and any one may be mislabeled.
         No exchange explains it. Take new samples.
         Or a parent of Hybrid is wrong, since all these conflicts go back to that cross.

    Not enough evidence
      Hybrid: it has no sample.

    Pedigrees as declared
      plant   parents         agree  conflict  verdict
      Hybrid  Amber x Birch       -         -  not enough evidence
      Elm     Hybrid x Coral      6         6  in conflict
      Fern    Hybrid x Dune       6         6  in conflict
      Gale    Coral x Dune       12         0  consistent

    """
  expect_report(pedigrees, calls, expected, exit_code: 1)
}
