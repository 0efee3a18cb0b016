// Whole reports in which another plant fits as a parent.
import server/scenarios
import ../main { expect_report }

test "a selfing gets a new parent on both of its sides, or on one" with scenarios {
  pedigrees = """
    plant,parent1,parent2,selfings
    Elm,Amber,Amber,
    Fern,Amber,Amber,
    Gale,Amber,Birch,
    Heath,Amber,Coral,
    """
  calls = """
    sample,m1,m2,m3,m4,m5,m6,m7,m8,m9,m10,m11,m12
    Amber,1/2,1/2,1/2,1/2,1/2,1/2,1/2,1/2,1/2,1/2,1/2,1/2
    Birch,3/4,3/4,3/4,3/4,3/4,3/4,3/4,3/4,3/4,3/4,3/4,3/4
    Coral,5/6,5/6,5/6,5/6,5/6,5/6,5/6,5/6,5/6,5/6,2/6,2/6
    Elm,3/3,3/3,3/3,3/3,3/3,3/3,4/4,4/4,4/4,4/4,4/4,4/4
    Fern,2/5,2/5,2/5,2/5,2/5,2/5,2/5,2/5,2/5,2/5,1/2,1/2
    Gale,1/3,1/3,1/3,1/3,1/3,1/3,1/3,1/3,1/3,1/3,1/3,1/3
    Heath,1/6,1/6,1/6,1/6,1/6,1/6,1/6,1/6,1/6,1/6,1/6,1/6
    """
  expected = """
    Checked 4 pedigrees against 7 samples and 12 markers.
      consistent           2
      reading errors       0
      in conflict          2
      not enough evidence  0

    Explanations (each assumes the first suggestion of those above it)
      1. Wrong parent
         In conflict: Elm.
         Replace Amber with Birch as the selfed parent of Elm. Total conflicts fall from 22 to 10.
      2. Wrong parent
         In conflict: Fern.
         Replace Amber with Coral on one side of the selfing of Fern. Total conflicts fall from 10 to 0.

    Pedigrees as declared
      plant  parents        agree  conflict  verdict
      Elm    Amber selfed       0        12  in conflict
      Fern   Amber selfed       2        10  in conflict
      Gale   Amber x Birch     12         0  consistent
      Heath  Amber x Coral     12         0  consistent

    """
  expect_report(pedigrees, calls, expected, exit_code: 1)
}

test "a parent that an exchange above confirms is replaced without a doubt" with scenarios {
  pedigrees = """
    plant,parent1,parent2,selfings
    Elm,Amber,Birch,
    Fern,Amber,Birch,
    Gale,Amber,Dune,
    Heath,Coral,Dune,
    Iris,Coral,Birch,
    """
  calls = """
    sample,m1,m2,m3,m4,m5,m6,m7,m8,m9,m10,m11,m12
    Amber,1/1,1/1,1/1,1/1,1/1,1/1,1/1,1/1,1/1,1/1,1/1,1/1
    Birch,2/2,2/2,2/2,2/2,2/2,2/2,2/2,2/2,2/2,2/2,2/2,2/2
    Coral,3/5,3/5,3/5,3/5,3/5,3/5,3/5,3/5,3/5,3/5,3/5,3/5
    Dune,4/4,4/4,4/4,4/4,4/4,4/4,4/4,4/4,4/4,4/4,4/4,4/4
    Elm,3/2,3/2,3/2,3/2,3/2,3/2,3/2,3/2,3/2,3/2,3/2,3/2
    Fern,9/2,9/2,9/2,9/2,9/2,9/2,9/2,9/2,9/2,9/2,9/2,9/2
    Gale,5/4,5/4,5/4,5/4,5/4,5/4,5/4,5/4,5/4,5/4,5/4,5/4
    Heath,1/4,1/4,1/4,1/4,1/4,1/4,1/4,1/4,1/4,1/4,1/4,1/4
    Iris,5/2,5/2,5/2,5/2,5/2,5/2,5/2,5/2,5/2,5/2,5/2,5/2
    """
  expected = """
    Checked 5 pedigrees against 9 samples and 12 markers.
      consistent           1
      reading errors       0
      in conflict          4
      not enough evidence  0

    Explanations (each assumes the first suggestion of those above it)
      1. Exchanged samples
         In conflict: Gale and Heath.
         Exchange the samples of Gale and Heath. Total conflicts fall from 48 to 24.
      2. Wrong parent
         In conflict: Elm.
         Replace Amber with Coral as a parent of Elm. Total conflicts fall from 24 to 12.
      3. Wrong parent or mislabeled sample
         In conflict: Fern.
         The markers rule out Amber. No exchange or other parent explains it.
         No relative confirms Fern. To tell which it is, sample again.

    Pedigrees as declared
      plant  parents        agree  conflict  verdict
      Elm    Amber x Birch      0        12  in conflict
      Fern   Amber x Birch      0        12  in conflict
      Gale   Amber x Dune       0        12  in conflict
      Heath  Coral x Dune       0        12  in conflict
      Iris   Coral x Birch     12         0  consistent

    """
  expect_report(pedigrees, calls, expected, exit_code: 1)
}

test "a verified parent is replaced for one sibling without a doubt" with scenarios {
  pedigrees = """
    plant,parent1,parent2,selfings
    Elm,Amber,Birch,
    Fern,Amber,Birch,
    Iris,Coral,Birch,
    """
  calls = """
    sample,m1,m2,m3,m4,m5,m6,m7,m8,m9,m10,m11,m12
    Amber,1/1,1/1,1/1,1/1,1/1,1/1,1/1,1/1,1/1,1/1,1/1,1/1
    Birch,2/2,2/2,2/2,2/2,2/2,2/2,2/2,2/2,2/2,2/2,2/2,2/2
    Coral,3/5,3/5,3/5,3/5,3/5,3/5,3/5,3/5,3/5,3/5,3/5,3/5
    Elm,3/2,3/2,3/2,3/2,3/2,3/2,3/2,3/2,3/2,3/2,3/2,3/2
    Fern,9/2,9/2,9/2,9/2,9/2,9/2,9/2,9/2,9/2,9/2,9/2,9/2
    Iris,5/2,5/2,5/2,5/2,5/2,5/2,5/2,5/2,5/2,5/2,5/2,5/2
    """
  resample = """
    sample,m1,m2,m3,m4,m5,m6,m7,m8,m9,m10,m11,m12
    Amber,1/1,1/1,1/1,1/1,1/1,1/1,1/1,1/1,1/1,1/1,1/1,1/1
    """
  expected = """
    Checked 3 pedigrees against 6 samples and 12 markers.
      consistent           1
      reading errors       0
      in conflict          2
      not enough evidence  0

    Follow-up
      Amber: a new sample agrees at 12 markers, and verifies it.

    Explanations (each assumes the first suggestion of those above it)
      1. Wrong parent
         In conflict: Elm.
         Replace Amber with Coral as a parent of Elm. Total conflicts fall from 24 to 12.
      2. Wrong parent or mislabeled sample
         In conflict: Fern.
         The markers rule out Amber. No exchange or other parent explains it.
         No relative confirms Fern. To tell which it is, sample again.

    Pedigrees as declared
      plant  parents        agree  conflict  verdict
      Elm    Amber x Birch      0        12  in conflict
      Fern   Amber x Birch      0        12  in conflict
      Iris   Coral x Birch     12         0  consistent

    """
  expect_report(pedigrees, calls, expected, exit_code: 1, options: "--resample s", files: [
    ("s", resample),
  ])
}

test "a chance fit for one line doesn't make its sisters each other's parents" with scenarios {
  pedigrees = """
    plant,parent1,parent2,selfings
    Elm,Amber,Birch,6
    Fern,Amber,Birch,6
    Gale,Amber,Birch,6
    """
  calls = """
    sample,m1,m2,m3,m4,m5,m6,m7,m8,m9,m10,m11,m12
    Amber,2/2,2/2,2/2,2/2,2/2,2/2,2/2,2/2,3/3,3/3,3/3,3/3
    Birch,2/2,2/2,2/2,2/2,2/2,2/2,2/2,2/2,2/2,2/2,2/2,2/2
    Coral,1/1,1/1,1/1,1/1,4/4,4/4,4/4,4/4,4/4,4/4,4/4,4/4
    Elm,1/1,1/1,1/1,1/1,2/2,2/2,2/2,2/2,2/2,2/2,2/2,2/2
    Fern,2/2,2/2,2/2,2/2,2/2,2/2,2/2,2/2,2/2,2/2,1/1,1/1
    Gale,2/2,2/2,2/2,2/2,1/1,1/1,1/1,1/1,2/2,2/2,1/1,1/1
    """
  expected = """
    Checked 3 pedigrees against 6 samples and 12 markers.
      consistent           0
      reading errors       0
      in conflict          3
      not enough evidence  0

    Explanations (each assumes the first suggestion of those above it)
      1. Wrong parent or mislabeled sample
         In conflict: Elm.
         Replace Amber with Coral as a parent of Elm. Total conflicts fall from 12 to 8.
         Or the sample of Amber is a stray, since this doesn't show where it belongs.
      2. Wrong parent or mislabeled sample
         In conflict: Fern and Gale.
         The markers rule out the cross, but neither parent alone. No exchange or other parent explains it.
         No relative confirms Amber and Birch. To tell which it is, sample again.

    Samples that no pedigree names
      Coral

    Pedigrees as declared
      plant  parents                         agree  conflict  verdict
      Elm    Amber x Birch, then 6 selfings      8         4  in conflict
      Fern   Amber x Birch, then 6 selfings     10         2  in conflict
      Gale   Amber x Birch, then 6 selfings      6         6  in conflict

    """
  expect_report(pedigrees, calls, expected, exit_code: 1)
}
