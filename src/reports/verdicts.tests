// Whole reports on what it takes to confirm a pedigree.
import server/scenarios
import ../main { expect_report }

test "ancestors that stand in for a parent don't confirm a pedigree" with scenarios {
  pedigrees = """
    plant,parent1,parent2,selfings
    North,Amber,Birch,
    South,Coral,Dune,
    Elm,North,South,
    Fern,North,North,4
    Gale,North,Coral,
    """
  calls = """
    sample,m1,m2,m3,m4,m5,m6,m7,m8,m9,m10,m11,m12
    Amber,A/A,A/A,A/A,A/A,A/A,A/A,G/G,G/G,G/G,G/G,G/G,G/G
    Birch,G/G,G/G,G/G,G/G,G/G,G/G,A/A,A/A,A/A,A/A,A/A,A/A
    Coral,A/A,G/G,A/A,G/G,A/A,G/G,A/A,G/G,A/A,G/G,A/A,G/G
    Dune,G/G,A/A,G/G,A/A,G/G,A/A,G/G,A/A,G/G,A/A,G/G,A/A
    Elm,A/A,A/G,G/G,G/A,A/A,A/G,G/G,G/A,A/A,A/G,G/G,G/A
    Fern,A/A,A/A,A/A,G/G,G/G,G/G,A/A,A/A,A/A,G/G,G/G,G/G
    Gale,A/A,A/G,A/A,G/G,G/A,G/G,G/A,G/G,G/A,A/G,A/A,A/G
    """
  expected = """
    Checked 5 pedigrees against 7 samples and 12 markers.
      consistent           1
      reading errors       0
      in conflict          0
      not enough evidence  4

    Not enough evidence
      North: it has no sample.
      South: it has no sample.
      Elm: it fits, but ancestors stand in for a parent that has no sample.
      Gale: it fits, but ancestors stand in for a parent that has no sample.

    Pedigrees as declared
      plant  parents                        agree  conflict  verdict
      North  Amber x Birch                      -         -  not enough evidence
      South  Coral x Dune                       -         -  not enough evidence
      Elm    North x South                     12         0  not enough evidence
      Fern   North selfed, then 4 selfings     12         0  consistent
      Gale   North x Coral                     12         0  not enough evidence

    """
  expect_report(pedigrees, calls, expected, exit_code: 0)
}

test "ancestors that stand in can put a pedigree in conflict, and a single one confirms it"
    with scenarios {
  pedigrees = """
    plant,parent1,parent2,selfings
    North,Amber,Birch,
    West,Amber,Amber,
    Elm,North,Coral,
    Fern,West,Birch,
    Gale,North,Coral,
    """
  calls = """
    sample,m1,m2,m3,m4,m5,m6,m7,m8,m9,m10,m11,m12
    Amber,A/A,A/A,A/A,A/A,A/A,A/A,A/A,A/A,A/A,A/A,A/A,A/A
    Birch,C/C,C/C,C/C,C/C,C/C,C/C,C/C,C/C,C/C,C/C,C/C,C/C
    Coral,G/G,G/G,G/G,G/G,G/G,G/G,G/G,G/G,G/G,G/G,G/G,G/G
    Elm,A/G,C/G,A/G,C/G,A/G,C/G,T/G,T/G,T/G,T/G,T/G,T/G
    Fern,A/C,A/C,A/C,A/C,A/C,A/C,A/C,A/C,A/C,A/C,A/C,A/C
    Gale,A/G,C/G,A/G,C/G,A/G,C/G,A/G,C/G,A/G,-,-,-
    """
  expected = """
    Checked 5 pedigrees against 6 samples and 12 markers.
      consistent           1
      reading errors       0
      in conflict          1
      not enough evidence  3

    Explanations (each assumes the first suggestion of those above it)
      1. Wrong parent or mislabeled sample
         In conflict: Elm.
         The markers rule out Amber and Birch. No exchange or other parent explains it.
         No relative confirms Elm. To tell which it is, sample again.

    Not enough evidence
      North: it has no sample.
      West: it has no sample.
      Gale: it agrees with both parents at only 9 markers, and needs 10.

    Pedigrees as declared
      plant  parents        agree  conflict  verdict
      North  Amber x Birch      -         -  not enough evidence
      West   Amber selfed       -         -  not enough evidence
      Elm    North x Coral      6         6  in conflict
      Fern   West x Birch      12         0  consistent
      Gale   North x Coral      9         0  not enough evidence

    """
  expect_report(pedigrees, calls, expected, exit_code: 1)
}

test "a selfed line has to show both of its parents" with scenarios {
  pedigrees = """
    plant,parent1,parent2,selfings
    Gale,Amber,Birch,5
    Heath,Amber,Birch,5
    Iris,Amber,Birch,5
    Jade,Amber,Birch,5
    """
  calls = """
    sample,m1,m2,m3,m4,m5,m6,m7,m8,m9,m10,m11,m12
    Amber,A/A,A/A,A/A,A/A,A/A,A/A,A/A,A/A,A/A,A/A,A/A,A/A
    Birch,G/G,G/G,G/G,G/G,G/G,G/G,G/G,G/G,G/G,G/G,A/A,A/A
    Gale,A/A,A/A,A/A,A/A,A/A,A/A,A/A,A/A,A/A,A/A,A/A,A/A
    Heath,G/G,A/A,A/A,A/A,A/A,A/A,A/A,A/A,A/A,A/A,A/A,T/T
    Iris,G/G,A/G,A/A,A/A,A/A,A/A,A/A,A/A,A/A,A/A,A/A,A/A
    Jade,G/G,G/G,G/G,G/G,G/G,G/G,G/G,G/G,G/G,-,A/A,A/A
    """
  expected = """
    Checked 4 pedigrees against 6 samples and 12 markers.
      consistent           1
      reading errors       0
      in conflict          0
      not enough evidence  3

    Not enough evidence
      Gale: it shows too little of Birch, so the cross may have failed.
      Heath: it shows too little of Birch, so the cross may have failed.
      Jade: it shows too little of Amber, so the cross may have failed.

    Pedigrees as declared
      plant  parents                         agree  conflict  verdict
      Gale   Amber x Birch, then 5 selfings     12         0  not enough evidence
      Heath  Amber x Birch, then 5 selfings     11         1  not enough evidence
      Iris   Amber x Birch, then 5 selfings     12         0  consistent
      Jade   Amber x Birch, then 5 selfings     11         0  not enough evidence

    """
  expect_report(pedigrees, calls, expected, exit_code: 0)
}

test "with no allowance one marker shows a parent, and twins show neither" with scenarios {
  pedigrees = """
    plant,parent1,parent2,selfings
    Gale,Amber,Birch,5
    Heath,Coral,Amber,5
    Iris,Amber,Amber,3
    """
  calls = """
    sample,m1,m2,m3,m4,m5,m6,m7,m8,m9,m10,m11,m12
    Amber,A/A,A/A,A/A,A/A,A/A,A/A,A/A,A/A,A/A,A/A,A/A,A/A
    Birch,G/G,G/G,A/A,A/A,A/A,A/A,A/A,A/A,A/A,A/A,A/A,A/A
    Coral,A/A,A/A,A/A,A/A,A/A,A/A,A/A,A/A,A/A,A/A,A/A,A/A
    Gale,G/G,A/A,A/A,A/A,A/A,A/A,A/A,A/A,A/A,A/A,A/A,A/A
    Heath,A/A,A/A,A/A,A/A,A/A,A/A,A/A,A/A,A/A,A/A,A/A,A/A
    Iris,A/A,A/A,A/A,A/A,A/A,A/A,A/A,A/A,A/A,A/A,A/A,A/A
    """
  expected = """
    Checked 3 pedigrees against 6 samples and 12 markers.
      consistent           2
      reading errors       0
      in conflict          0
      not enough evidence  1

    Not enough evidence
      Heath: it shows too little of Amber and Coral, so the cross may have failed.

    Pedigrees as declared
      plant  parents                         agree  conflict  verdict
      Gale   Amber x Birch, then 5 selfings     12         0  consistent
      Heath  Coral x Amber, then 5 selfings     12         0  not enough evidence
      Iris   Amber selfed, then 3 selfings      12         0  consistent

    """
  expect_report(pedigrees, calls, expected, exit_code: 0, options: "--error-rate 0")
}
