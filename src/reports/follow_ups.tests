// Whole reports after markers were left out or read again, or plants were sampled afresh.
import server/scenarios
import ../main { expect_report }

test "rereads fill gaps, outvote a misreading and leave a tie without a call" with scenarios {
  pedigrees = """
    plant,parent1,parent2,selfings
    Elm,Amber,Birch,
    Fern,Amber,Birch,
    """
  calls = """
    sample,m1,m2,m3,m4,m5,m6,m7,m8,m9,m10,m11,m12
    Amber,1/2,1/2,1/2,1/2,1/2,1/2,1/2,1/2,1/2,1/2,1/2,1/2
    Birch,3/4,3/4,3/4,3/4,3/4,3/4,3/4,3/4,3/4,3/4,3/4,3/4
    Elm,1/3,9/9,2/4,2/4,1/9,2/3,2/4,-,2/3,1/4,1/3,1/3
    Fern,2/3,2/3,1/4,2/3,9/4,1/4,2/3,2/3,1/4,1/4,2/3,2/4
    """
  reread1 = """
    sample,m8,m5,m2
    Fern,2/3,-,3/2
    Elm,1/4,1/3,2/3
    """
  reread2 = """
    sample,m2
    Elm,3/2
    """
  expected = """
    Checked 2 pedigrees against 4 samples and 12 markers.
      consistent           1
      reading errors       1
      in conflict          0
      not enough evidence  0

    Follow-up
      Elm: its readings disagree, so it has no call at m5.

    Scattered reading errors, and the markers to read again
      Fern: m5

    Pedigrees as declared
      plant  parents        agree  conflict  verdict
      Elm    Amber x Birch     11         0  consistent
      Fern   Amber x Birch     11         1  reading errors

    """
  expect_report(
    pedigrees,
    calls,
    expected,
    exit_code: 0,
    options: "--reread reread1.csv --reread reread2.csv",
    files: [("reread1.csv", reread1), ("reread2.csv", reread2)],
  )
}

test "markers that fail everywhere are left out of every file" with scenarios {
  pedigrees = """
    plant,parent1,parent2,selfings
    Elm,Amber,Birch,
    Fern,Amber,Coral,
    Gale,Birch,Dune,
    Heath,Coral,Dune,
    """
  calls = """
    sample,m1,m2,m3,m4,m5,m6,m7,m8,m9,m10,m11,m12
    Amber,1/2,1/2,1/2,1/2,1/2,1/2,1/2,1/2,1/2,1/2,1/2,1/2
    Birch,3/4,3/4,3/4,3/4,3/4,3/4,3/4,3/4,3/4,3/4,3/4,3/4
    Coral,5/6,5/6,5/6,5/6,5/6,5/6,5/6,5/6,5/6,5/6,5/6,5/6
    Dune,7/8,7/8,7/8,7/8,7/8,7/8,7/8,7/8,7/8,7/8,7/8,7/8
    Elm,1/3,2/4,9/9,2/4,1/3,2/4,9/9,1/3,2/3,1/3,1/4,1/4
    Fern,2/6,2/6,9/9,2/5,1/5,2/5,9/9,2/6,2/6,2/5,2/5,2/5
    Gale,4/7,3/8,9/9,3/8,4/7,4/7,9/9,3/8,4/8,3/7,3/8,4/8
    Heath,5/7,6/7,9/9,5/7,6/8,6/7,5/8,6/8,5/8,6/8,6/7,6/8
    """
  reread = """
    sample,m3,m4
    Elm,1/3,4/2
    """
  expected = """
    Checked 4 pedigrees against 8 samples and 10 markers.
      consistent           4
      reading errors       0
      in conflict          0
      not enough evidence  0

    Follow-up
      Left out m3 and m7.

    Pedigrees as declared
      plant  parents        agree  conflict  verdict
      Elm    Amber x Birch     10         0  consistent
      Fern   Amber x Coral     10         0  consistent
      Gale   Birch x Dune      10         0  consistent
      Heath  Coral x Dune      10         0  consistent

    """
  expect_report(
    pedigrees,
    calls,
    expected,
    exit_code: 0,
    options: "--without m7 --without m3 --reread reread.csv",
    files: [("reread.csv", reread)],
  )
}

test "a new sample is a plant's first, replaces the old one or isn't used" with scenarios {
  pedigrees = """
    plant,parent1,parent2,selfings
    Elm,Amber,Birch,
    Fern,Amber,Birch,
    Gale,Amber,Birch,
    Heath,Amber,Coral,
    """
  calls = """
    sample,m1,m2,m3,m4,m5,m6,m7,m8,m9,m10,m11,m12
    Amber,1/2,1/2,1/2,1/2,1/2,1/2,1/2,1/2,1/2,1/2,1/2,1/2
    Birch,3/4,3/4,3/4,3/4,3/4,3/4,3/4,3/4,3/4,3/4,3/4,3/4
    Elm,7/8,8/8,8/8,7/8,8/7,8/7,7/8,8/8,8/8,8/7,7/7,8/8
    Fern,-,-,-,-,-,-,-,-,-,-,2/3,2/3
    Gale,2/3,1/4,2/3,1/4,2/3,2/3,2/3,1/4,2/4,1/3,1/4,-
    Heath,1/5,2/5,1/5,1/5,2/6,2/5,1/6,2/6,1/6,2/6,2/5,2/6
    """
  resample1 = """
    sample,m1,m2,m3,m4,m5,m6,m7,m8,m9,m10,m11
    Coral,5/6,5/6,5/6,5/6,5/6,5/6,5/6,5/6,5/6,5/6,5/6
    Elm,1/3,2/4,1/3,2/4,1/3,2/4,2/3,1/3,2/3,1/3,-
    Fern,2/4,2/4,2/3,2/3,1/3,2/3,2/4,2/4,2/4,2/3,2/3
    """
  resample2 = """
    sample,m10,m11,m12
    Gale,1/3,1/4,2/4
    """
  expected = """
    Checked 4 pedigrees against 7 samples and 12 markers.
      consistent           4
      reading errors       0
      in conflict          0
      not enough evidence  0

    Follow-up
      Coral: this is its first sample.
      Elm: a new sample differs at 10 of 10 markers, and replaces it.
      Fern: a new sample can't be compared, and replaces it.
      Gale: a new sample can't be compared, and isn't used.

    Pedigrees as declared
      plant  parents        agree  conflict  verdict
      Elm    Amber x Birch     10         0  consistent
      Fern   Amber x Birch     11         0  consistent
      Gale   Amber x Birch     11         0  consistent
      Heath  Amber x Coral     11         0  consistent

    """
  expect_report(
    pedigrees,
    calls,
    expected,
    exit_code: 0,
    options: "--resample resample1.csv --resample resample2.csv",
    files: [("resample1.csv", resample1), ("resample2.csv", resample2)],
  )
}

test "a verified sample's conflicts are put down to the breeder" with scenarios {
  pedigrees = """
    plant,parent1,parent2,selfings
    Elm,Amber,Birch,
    Fern,Amber,Birch,
    """
  calls = """
    sample,m1,m2,m3,m4,m5,m6,m7,m8,m9,m10,m11,m12
    Amber,1/2,1/2,1/2,1/2,1/2,1/2,1/2,1/2,1/2,1/2,1/2,1/2
    Birch,3/4,3/4,3/4,3/4,3/4,3/4,3/4,3/4,3/4,3/4,3/4,3/4
    Elm,1/5,1/6,1/6,2/5,1/5,2/6,2/6,2/5,1/6,2/6,2/6,-
    Fern,1/3,1/3,2/3,1/4,1/4,2/4,2/4,2/3,2/4,1/4,2/4,2/4
    """
  resample = """
    sample,m1,m2,m3,m4,m5,m6,m7,m8,m9,m10,m11,m12
    Elm,5/1,6/1,9/9,5/2,5/1,6/2,6/2,5/2,6/1,6/2,6/2,5/1
    """
  expected = """
    Checked 2 pedigrees against 4 samples and 12 markers.
      consistent           1
      reading errors       0
      in conflict          1
      not enough evidence  0

    Follow-up
      Elm: a new sample agrees at 10 markers, and verifies it.
      Elm: its readings disagree, so it has no call at m3.

    Explanations (each assumes the first suggestion of those above it)
      1. Wrong parent
         In conflict: Elm.
         The markers rule out Birch. No exchange or other parent explains it.
         Relatives or new samples confirm the samples. Ask the breeder.

    Pedigrees as declared
      plant  parents        agree  conflict  verdict
      Elm    Amber x Birch      0        11  in conflict
      Fern   Amber x Birch     12         0  consistent

    """
  expect_report(
    pedigrees,
    calls,
    expected,
    exit_code: 1,
    options: "--resample resample.csv",
    files: [("resample.csv", resample)],
  )
}

test "a verified sample isn't exchanged" with scenarios {
  pedigrees = """
    plant,parent1,parent2,selfings
    Heath,Amber,Birch,
    Iris,Amber,Coral,
    """
  calls = """
    sample,m1,m2,m3,m4,m5,m6,m7,m8,m9,m10,m11,m12
    Amber,1/2,1/2,1/2,1/2,1/2,1/2,1/2,1/2,1/2,1/2,1/2,1/2
    Birch,3/4,3/4,3/4,3/4,3/4,3/4,3/4,3/4,3/4,3/4,3/4,3/4
    Coral,5/6,5/6,5/6,5/6,5/6,5/6,5/6,5/6,5/6,5/6,5/6,5/6
    Heath,1/6,1/6,2/5,1/5,1/6,2/5,1/6,2/5,1/6,1/5,2/6,1/5
    Iris,-,2/3,2/4,1/3,1/4,2/3,2/3,2/4,1/4,2/4,2/4,1/3
    """
  resample = """
    sample,m1,m2,m3,m4,m5,m6,m7,m8,m9,m10,m11,m12
    Heath,1/6,1/6,2/5,1/5,1/6,2/5,1/6,2/5,1/6,1/5,2/6,1/5
    Birch,3/4,3/4,3/4,3/4,3/4,3/4,3/4,3/4,3/4,3/4,3/4,3/4
    """
  expected = """
    Checked 2 pedigrees against 5 samples and 12 markers.
      consistent           0
      reading errors       0
      in conflict          2
      not enough evidence  0

    Follow-up
      Heath: a new sample agrees at 12 markers, and verifies it.
      Birch: a new sample agrees at 12 markers, and verifies it.

    Explanations (each assumes the first suggestion of those above it)
      1. Wrong parent
         In conflict: Heath.
         Replace Birch with Coral as a parent of Heath. Total conflicts fall from 23 to 11.
      2. Wrong parent
         In conflict: Iris.
         Replace Coral with Birch as a parent of Iris. Total conflicts fall from 11 to 0.

    Pedigrees as declared
      plant  parents        agree  conflict  verdict
      Heath  Amber x Birch      0        12  in conflict
      Iris   Amber x Coral      0        11  in conflict

    """
  expect_report(
    pedigrees,
    calls,
    expected,
    exit_code: 1,
    options: "--resample resample.csv",
    files: [("resample.csv", resample)],
  )
}

test "a verified parent isn't suspect, however many families reject it" with scenarios {
  pedigrees = """
    plant,parent1,parent2,selfings
    Elm,Amber,Birch,
    Fern,Amber,Coral,
    """
  calls = """
    sample,m1,m2,m3,m4,m5,m6,m7,m8,m9,m10,m11,m12
    Amber,1/2,1/2,1/2,1/2,1/2,1/2,1/2,1/2,1/2,1/2,1/2,1/2
    Birch,3/4,3/4,3/4,3/4,3/4,3/4,3/4,3/4,3/4,3/4,3/4,3/4
    Coral,5/6,5/6,5/6,5/6,5/6,5/6,5/6,5/6,5/6,5/6,5/6,5/6
    Elm,8/4,7/4,7/3,7/3,8/4,7/4,7/3,7/3,8/4,7/4,7/3,7/4
    Fern,9/5,9/5,9/5,9/5,10/6,9/5,9/5,10/6,9/6,10/5,9/6,9/6
    """
  resample = """
    sample,m1,m2,m3,m4,m5,m6,m7,m8,m9,m10,m11,m12
    Amber,1/2,1/2,1/2,1/2,1/2,1/2,1/2,1/2,1/2,1/2,1/2,1/2
    Fern,9/5,9/5,9/5,9/5,10/6,9/5,9/5,10/6,9/6,10/5,9/6,9/6
    """
  expected = """
    Checked 2 pedigrees against 5 samples and 12 markers.
      consistent           0
      reading errors       0
      in conflict          2
      not enough evidence  0

    Follow-up
      Amber: a new sample agrees at 12 markers, and verifies it.
      Fern: a new sample agrees at 12 markers, and verifies it.

    Explanations (each assumes the first suggestion of those above it)
      1. Wrong parent or mislabeled sample
         In conflict: Elm.
         The markers rule out Amber. No exchange or other parent explains it.
         No relative confirms Elm. To tell which it is, sample again.
      2. Wrong parent
         In conflict: Fern.
         The markers rule out Amber. No exchange or other parent explains it.
         Relatives or new samples confirm the samples. Ask the breeder.

    Pedigrees as declared
      plant  parents        agree  conflict  verdict
      Elm    Amber x Birch      0        12  in conflict
      Fern   Amber x Coral      0        12  in conflict

    """
  expect_report(
    pedigrees,
    calls,
    expected,
    exit_code: 1,
    options: "--resample resample.csv",
    files: [("resample.csv", resample)],
  )
}
