// Whole reports that suggest a parent for a blank.
import server/scenarios
import ../main { expect_report }

test "a blank in either column is filled, even by the named parent" with scenarios {
  pedigrees = """
    plant,parent1,parent2,selfings
    Elm,Amber,,
    Fern,,Coral,
    Gale,Coral,,
    """
  calls = """
    sample,m1,m2,m3,m4,m5,m6,m7,m8,m9,m10,m11,m12
    Amber,3/2,5/2,8/8,8/7,4/2,8/1,7/7,1/8,5/4,2/6,1/1,1/9
    Birch,1/7,4/7,1/9,4/8,8/9,4/6,4/4,8/5,1/7,9/2,3/5,2/6
    Coral,9/7,9/4,5/5,8/9,7/1,8/4,7/7,3/6,9/6,2/8,9/2,3/9
    Elm,2/7,2/4,8/1,7/8,4/8,8/4,7/4,8/5,4/7,6/9,1/3,1/6
    Fern,1/7,7/9,9/5,8/9,9/7,6/4,4/7,8/3,1/6,9/2,3/9,6/3
    Gale,7/9,4/9,5/5,9/8,7/7,4/8,7/7,6/6,6/6,2/2,2/2,9/9
    """
  expected = """
    Checked 3 pedigrees against 6 samples and 12 markers.
      consistent           0
      reading errors       0
      in conflict          0
      not enough evidence  3

    Not enough evidence
      Elm: one parent is unknown. It agrees with Amber at 12 markers. Suggested as the other parent: Birch.
      Fern: one parent is unknown. It agrees with Coral at 12 markers. Suggested as the other parent: Birch.
      Gale: one parent is unknown. It agrees with Coral at 12 markers. Suggested as the other parent: Coral.

    Samples that no pedigree names
      Birch

    Pedigrees as declared
      plant  parents    agree  conflict  verdict
      Elm    Amber x ?      0         0  not enough evidence
      Fern   ? x Coral      0         0  not enough evidence
      Gale   Coral x ?      0         0  not enough evidence

    """
  expect_report(pedigrees, calls, expected, exit_code: 0)
}

test "the plants that leave the fewest conflicts are suggested first for a blank" with scenarios {
  pedigrees = """
    plant,parent1,parent2,selfings
    Elm,Amber,,
    """
  calls = """
    sample,m1,m2,m3,m4,m5,m6,m7,m8,m9,m10,m11,m12
    Amber,1/2,2/6,3/5,5/4,1/3,7/7,9/6,9/8,9/5,1/1,6/8,6/7
    Birch,20/21,3/9,3/4,4/1,3/6,3/3,9/9,6/9,9/3,8/7,9/6,6/6
    Heath,7/9,20/21,20/21,4/1,3/6,3/3,9/9,6/9,9/3,8/7,9/6,6/6
    Dune,7/9,3/9,3/4,4/1,3/6,3/3,9/9,6/9,9/3,8/7,9/6,6/6
    Coral,7/9,3/9,3/4,4/1,3/6,3/3,9/9,6/9,9/3,8/7,9/6,6/6
    Elm,2/7,6/9,3/4,4/1,3/6,7/3,6/9,9/9,9/3,1/7,8/6,7/6
    """
  expected = """
    Checked 1 pedigree against 6 samples and 12 markers.
      consistent           0
      reading errors       0
      in conflict          0
      not enough evidence  1

    Not enough evidence
      Elm: one parent is unknown. It agrees with Amber at 12 markers. Suggested as the other parent: Dune, Coral and Birch.

    Samples that no pedigree names
      Birch
      Heath
      Dune
      Coral

    Pedigrees as declared
      plant  parents    agree  conflict  verdict
      Elm    Amber x ?      0         0  not enough evidence

    """
  expect_report(pedigrees, calls, expected, exit_code: 0)
}

test "three plants at most are named for a blank" with scenarios {
  pedigrees = """
    plant,parent1,parent2,selfings
    Elm,Amber,,
    """
  calls = """
    sample,m1,m2,m3,m4,m5,m6,m7,m8,m9,m10,m11,m12
    Amber,1/2,2/6,3/5,5/4,1/3,7/7,9/6,9/8,9/5,1/1,6/8,6/7
    Birch,20/21,3/9,3/4,4/1,3/6,3/3,9/9,6/9,9/3,8/7,9/6,6/6
    Heath,7/9,20/21,20/21,4/1,3/6,3/3,9/9,6/9,9/3,8/7,9/6,6/6
    Dune,7/9,3/9,3/4,4/1,3/6,3/3,9/9,6/9,9/3,8/7,9/6,6/6
    Coral,7/9,3/9,3/4,4/1,3/6,3/3,9/9,6/9,9/3,8/7,9/6,6/6
    Elm,2/7,6/9,3/4,4/1,3/6,7/3,6/9,9/9,9/3,1/7,8/6,7/6
    Iris,-,3/9,3/4,4/1,3/6,3/3,9/9,6/9,9/3,8/7,9/6,6/6
    """
  expected = """
    Checked 1 pedigree against 7 samples and 12 markers.
      consistent           0
      reading errors       0
      in conflict          0
      not enough evidence  1

    Not enough evidence
      Elm: one parent is unknown. It agrees with Amber at 12 markers. Suggested as the other parent: Dune, Coral and Iris, among others.

    Samples that no pedigree names
      Birch
      Heath
      Dune
      Coral
      Iris

    Pedigrees as declared
      plant  parents    agree  conflict  verdict
      Elm    Amber x ?      0         0  not enough evidence

    """
  expect_report(pedigrees, calls, expected, exit_code: 0)
}

test "a plant has to agree at enough markers to be suggested for a blank" with scenarios {
  pedigrees = """
    plant,parent1,parent2,selfings
    Elm,Amber,,
    """
  calls = """
    sample,m1,m2,m3,m4,m5,m6,m7,m8,m9,m10,m11,m12
    Amber,4/5,2/7,8/3,2/2,1/7,9/5,1/4,9/9,6/5,3/2,5/4,1/5
    Birch,-,-,-,-,-,4/3,4/8,5/2,9/5,1/5,5/9,4/7
    Coral,5/4,3/5,5/6,2/6,7/9,4/3,4/8,5/2,-,-,-,-
    Dune,-,-,-,-,-,-,-,-,-,-,-,-
    Elm,5/4,7/5,8/5,2/6,1/7,9/3,4/8,9/5,6/9,2/1,4/9,1/7
    """
  expected = """
    Checked 1 pedigree against 5 samples and 12 markers.
      consistent           0
      reading errors       0
      in conflict          0
      not enough evidence  1

    Not enough evidence
      Elm: one parent is unknown. It agrees with Amber at 12 markers. Suggested as the other parent: Coral.

    Samples that no pedigree names
      Birch
      Coral
      Dune

    Pedigrees as declared
      plant  parents    agree  conflict  verdict
      Elm    Amber x ?      0         0  not enough evidence

    """
  expect_report(pedigrees, calls, expected, exit_code: 0, options: "--min-markers 8")
}

test "a selfed line has to show the plant that's suggested for its blank" with scenarios {
  pedigrees = """
    plant,parent1,parent2,selfings
    Elm,Amber,,6
    """
  calls = """
    sample,m1,m2,m3,m4,m5,m6,m7,m8,m9,m10,m11,m12
    Amber,A/A,A/A,A/A,A/A,A/A,A/A,A/A,A/A,A/A,A/A,A/A,A/A
    Birch,G/G,G/G,G/G,G/G,G/G,G/G,G/G,G/G,A/A,A/A,A/A,A/A
    Coral,A/A,A/A,A/A,A/A,G/G,G/G,G/G,G/G,G/G,G/G,G/G,G/G
    Dune,G/G,G/G,G/G,G/G,A/A,A/A,A/A,A/A,A/A,A/A,A/A,A/A
    Elm,G/G,G/G,G/G,G/G,A/A,A/A,A/A,A/A,A/A,A/A,A/A,A/A
    """
  expected = """
    Checked 1 pedigree against 5 samples and 12 markers.
      consistent           0
      reading errors       0
      in conflict          0
      not enough evidence  1

    Not enough evidence
      Elm: one parent is unknown. Suggested as the other parent: Birch.

    Samples that no pedigree names
      Birch
      Coral
      Dune

    Pedigrees as declared
      plant  parents                     agree  conflict  verdict
      Elm    Amber x ?, then 6 selfings      0         0  not enough evidence

    """
  expect_report(pedigrees, calls, expected, exit_code: 0)
}

test "a blank is filled from the samples as an exchange leaves them" with scenarios {
  pedigrees = """
    plant,parent1,parent2,selfings
    Elm,Amber,Birch,
    Fern,Coral,Dune,
    Gale,Oak,,
    """
  calls = """
    sample,m1,m2,m3,m4,m5,m6,m7,m8,m9,m10,m11,m12,m13,m14,m15,m16
    Amber,2/8,5/1,1/3,8/6,6/1,5/8,4/7,9/9,2/4,9/5,2/7,6/2,6/7,5/8,2/4,5/2
    Birch,1/4,6/8,4/9,9/1,6/4,7/5,6/2,2/9,9/4,2/5,5/4,7/8,4/3,4/9,1/4,3/1
    Coral,6/9,5/6,7/9,7/5,3/8,1/3,7/7,2/8,4/2,8/8,7/2,9/7,8/5,7/2,4/5,8/8
    Dune,3/1,1/9,2/5,6/4,5/9,8/6,9/5,7/7,8/5,8/8,8/3,7/8,5/8,6/6,3/7,5/6
    Oak,7/8,3/5,9/1,8/1,3/1,2/6,6/8,1/4,3/5,1/7,9/8,2/8,4/2,6/6,3/4,6/3
    Elm,9/1,6/9,9/2,7/6,3/5,1/6,7/9,2/7,2/5,8/8,7/3,9/8,5/5,7/6,5/3,8/5
    Fern,2/1,5/6,3/9,8/9,6/6,5/5,7/2,9/2,2/4,5/5,7/4,2/7,7/3,8/9,2/1,2/1
    Gale,7/1,3/6,9/3,8/9,3/6,2/5,8/7,4/2,5/2,7/5,9/4,8/2,4/7,6/9,3/2,6/2
    """
  expected = """
    Checked 3 pedigrees against 8 samples and 16 markers.
      consistent           0
      reading errors       0
      in conflict          2
      not enough evidence  1

    Explanations (each assumes the first suggestion of those above it)
      1. Exchanged samples
         In conflict: Elm and Fern.
         Exchange the samples of Elm and Fern. Total conflicts fall from 32 to 0.

    Not enough evidence
      Gale: one parent is unknown. It agrees with Oak at 16 markers. Suggested as the other parent: Elm.

    Pedigrees as declared
      plant  parents        agree  conflict  verdict
      Elm    Amber x Birch      0        16  in conflict
      Fern   Coral x Dune       0        16  in conflict
      Gale   Oak x ?            0         0  not enough evidence

    """
  expect_report(pedigrees, calls, expected, exit_code: 1)
}

test "a blank gets no suggestion if nothing fits, or if a sample is lacking" with scenarios {
  pedigrees = """
    plant,parent1,parent2,selfings
    Elm,Amber,Old Red,
    Fern,Coral,,
    Gale,Old Gold,,
    Heath,Amber,,
    """
  calls = """
    sample,m1,m2,m3,m4,m5,m6,m7,m8,m9,m10,m11,m12
    Amber,6/3,7/1,2/9,2/6,1/9,4/1,2/7,7/2,4/2,9/7,1/2,4/1
    Birch,7/1,4/1,9/3,5/7,3/9,2/5,9/3,2/4,6/2,9/2,1/4,8/9
    Coral,7/6,8/8,6/5,4/3,4/2,5/9,8/6,8/5,2/2,9/7,3/6,3/8
    Elm,3/7,7/1,9/3,6/7,1/3,1/5,2/9,2/4,2/2,7/9,2/4,4/8
    Fern,7/8,8/4,6/3,3/7,2/2,5/3,6/9,5/5,2/9,7/7,6/7,3/3
    Gale,1/7,4/8,9/5,5/4,9/4,2/5,9/8,4/8,6/2,2/9,4/6,9/8
    """
  expected = """
    Checked 4 pedigrees against 6 samples and 12 markers.
      consistent           0
      reading errors       0
      in conflict          0
      not enough evidence  4

    Not enough evidence
      Elm: Old Red has no sample. It agrees with Amber at 12 markers.
      Fern: one parent is unknown. It agrees with Coral at 12 markers.
      Gale: no parent has a sample.
      Heath: it has no sample.

    Samples that no pedigree names
      Birch

    Pedigrees as declared
      plant  parents          agree  conflict  verdict
      Elm    Amber x Old Red      0         0  not enough evidence
      Fern   Coral x ?            0         0  not enough evidence
      Gale   Old Gold x ?         0         0  not enough evidence
      Heath  Amber x ?            -         -  not enough evidence

    """
  expect_report(pedigrees, calls, expected, exit_code: 0)
}

test "a plant's first sample can fill a blank" with scenarios {
  pedigrees = """
    plant,parent1,parent2,selfings
    Elm,Amber,,
    """
  calls = """
    sample,m1,m2,m3,m4,m5,m6,m7,m8,m9,m10,m11,m12
    Amber,4/6,7/3,4/1,2/3,4/9,4/7,1/8,8/8,7/8,4/7,2/8,4/1
    Coral,5/9,7/8,7/2,5/2,2/7,7/2,1/6,4/2,8/9,4/3,2/9,1/8
    Elm,4/3,7/8,1/9,2/7,4/3,7/9,8/6,8/9,7/4,4/3,2/5,4/9
    """
  fresh = """
    sample,m1,m2,m3,m4,m5,m6,m7,m8,m9,m10,m11,m12
    Birch,4/3,8/8,5/9,6/7,3/3,2/9,6/6,8/9,4/5,3/6,9/5,9/2
    """
  expected = """
    Checked 1 pedigree against 4 samples and 12 markers.
      consistent           0
      reading errors       0
      in conflict          0
      not enough evidence  1

    Follow-up
      Birch: this is its first sample.

    Not enough evidence
      Elm: one parent is unknown. It agrees with Amber at 12 markers. Suggested as the other parent: Birch.

    Samples that no pedigree names
      Coral
      Birch

    Pedigrees as declared
      plant  parents    agree  conflict  verdict
      Elm    Amber x ?      0         0  not enough evidence

    """
  expect_report(pedigrees, calls, expected, exit_code: 0, options: "--resample s", files: [
    ("s", fresh),
  ])
}
