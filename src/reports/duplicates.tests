// Whole reports in which one plant's tube was filled from another.
import server/scenarios
import ../main { expect_report }

test "a parent's tube that was filled from its sibling isn't put down to the breeder"
    with scenarios {
  pedigrees = """
    plant,parent1,parent2,selfings
    Dune,Amber,Birch,
    Elm,Amber,Birch,
    Fern,Dune,Coral,
    Gale,Dune,Coral,
    Holly,Dune,Coral,
    """
  calls = """
    sample,m1,m2,m3,m4,m5,m6,m7,m8,m9,m10,m11,m12
    Amber,1/2,1/2,1/2,1/2,1/2,1/2,1/2,1/2,1/2,1/2,1/2,1/2
    Birch,3/4,3/4,3/4,3/4,3/4,3/4,3/4,3/4,3/4,3/4,3/4,3/4
    Coral,5/6,5/6,5/6,5/6,5/6,5/6,5/6,5/6,5/6,5/6,5/6,5/6
    Dune,1/3,1/3,1/3,1/4,1/4,1/4,2/3,2/3,2/3,2/4,2/4,2/4
    Elm,1/3,1/3,1/3,1/4,1/4,1/4,2/3,2/3,2/3,2/4,2/4,2/4
    Fern,2/5,2/6,2/5,2/6,2/5,2/6,1/5,1/6,1/5,1/6,1/5,1/6
    Gale,4/5,2/5,4/5,2/6,3/6,2/6,1/5,4/5,1/5,3/6,1/6,3/6
    Holly,2/6,4/6,2/6,4/5,2/5,3/5,4/6,1/6,4/6,1/5,3/5,1/5
    """
  expected = """
    Checked 5 pedigrees against 8 samples and 12 markers.
      consistent           2
      reading errors       0
      in conflict          3
      not enough evidence  0

    Explanations (each assumes the first suggestion of those above it)
      1. Wrong parent or mislabeled sample
         In conflict: Fern.
         Replace Dune with Amber as a parent of Fern. Total conflicts fall from 35 to 23.
         The sample of Dune matches Elm, and may be a duplicate.
      2. Wrong parent or mislabeled sample
         In conflict: Gale and Holly.
         The markers rule out Dune. No exchange or other parent explains it.
         No relative confirms Dune. To tell which it is, sample again.
         The sample of Dune matches Elm, and may be a duplicate.

    Pedigrees as declared
      plant  parents        agree  conflict  verdict
      Dune   Amber x Birch     12         0  consistent
      Elm    Amber x Birch     12         0  consistent
      Fern   Dune x Coral       0        12  in conflict
      Gale   Dune x Coral       0        12  in conflict
      Holly  Dune x Coral       1        11  in conflict

    """
  expect_report(pedigrees, calls, expected, exit_code: 1)
}

test "a parent that matches its sibling isn't doubted if a family of its offspring confirms it"
    with scenarios {
  pedigrees = """
    plant,parent1,parent2,selfings
    Dune,Amber,Birch,
    Elm,Amber,Birch,
    Fern,Dune,Coral,
    Gale,Dune,Coral,
    Holly,Dune,Coral,
    Iris,Dune,Jade,
    """
  calls = """
    sample,m1,m2,m3,m4,m5,m6,m7,m8,m9,m10,m11,m12
    Amber,1/2,1/2,1/2,1/2,1/2,1/2,1/2,1/2,1/2,1/2,1/2,1/2
    Birch,3/4,3/4,3/4,3/4,3/4,3/4,3/4,3/4,3/4,3/4,3/4,3/4
    Coral,5/6,5/6,5/6,5/6,5/6,5/6,5/6,5/6,5/6,5/6,5/6,5/6
    Dune,1/3,1/3,1/3,1/4,1/4,1/4,2/3,2/3,2/3,2/4,2/4,2/4
    Elm,1/3,1/3,1/3,1/4,1/4,1/4,2/3,2/3,2/3,2/4,2/4,2/4
    Fern,2/5,2/6,2/5,2/6,2/5,2/6,1/5,1/6,1/5,1/6,1/5,1/6
    Gale,4/5,2/5,4/5,2/6,3/6,2/6,1/5,4/5,1/5,3/6,1/6,3/6
    Holly,2/6,4/6,2/6,4/5,2/5,3/5,4/6,1/6,4/6,1/5,3/5,1/5
    Jade,7/8,7/8,7/8,7/8,7/8,7/8,7/8,7/8,7/8,7/8,7/8,7/8
    Iris,1/7,1/8,1/7,4/8,4/7,4/8,2/7,2/8,2/7,4/8,4/7,4/8
    """
  expected = """
    Checked 6 pedigrees against 10 samples and 12 markers.
      consistent           3
      reading errors       0
      in conflict          3
      not enough evidence  0

    Explanations (each assumes the first suggestion of those above it)
      1. Wrong parent
         In conflict: Fern.
         Replace Dune with Amber as a parent of Fern. Total conflicts fall from 35 to 23.
      2. Wrong parent
         In conflict: Gale and Holly.
         The markers rule out Dune. No exchange or other parent explains it.
         The whole family fails, so its samples are unlikely to be at fault. Ask the breeder.

    Pedigrees as declared
      plant  parents        agree  conflict  verdict
      Dune   Amber x Birch     12         0  consistent
      Elm    Amber x Birch     12         0  consistent
      Fern   Dune x Coral       0        12  in conflict
      Gale   Dune x Coral       0        12  in conflict
      Holly  Dune x Coral       1        11  in conflict
      Iris   Dune x Jade       12         0  consistent

    """
  expect_report(pedigrees, calls, expected, exit_code: 1)
}

test "a cross that's ruled out as a whole casts doubt on a parent's duplicate" with scenarios {
  pedigrees = """
    plant,parent1,parent2,selfings
    Dune,Amber,Birch,6
    Elm,Amber,Birch,6
    Fern,Dune,Coral,6
    Gale,Dune,Coral,6
    Heath,Birch,Coral,6
    """
  calls = """
    sample,m1,m2,m3,m4,m5,m6,m7,m8,m9,m10,m11,m12,m13,m14,m15,m16,m17,m18,m19,m20
    Amber,A/A,A/A,A/A,A/A,A/A,A/A,A/A,A/A,A/A,A/A,A/A,A/A,A/A,A/A,A/A,A/A,A/A,A/A,A/A,A/A
    Birch,G/G,G/G,G/G,G/G,G/G,G/G,G/G,G/G,G/G,G/G,G/G,G/G,G/G,G/G,G/G,G/G,G/G,G/G,G/G,G/G
    Coral,A/A,A/A,A/A,A/A,G/G,G/G,G/G,G/G,A/A,A/A,A/A,A/A,G/G,G/G,G/G,G/G,T/T,T/T,T/T,T/T
    Dune,A/A,A/A,A/A,A/A,A/A,A/A,A/A,A/A,G/G,G/G,G/G,G/G,G/G,G/G,G/G,G/G,A/A,A/A,A/A,A/A
    Elm,A/A,A/A,A/A,A/A,A/A,A/A,A/A,A/A,G/G,G/G,G/G,G/G,G/G,G/G,G/G,G/G,A/A,A/A,A/A,A/A
    Fern,G/G,G/G,A/A,A/A,G/G,A/A,G/G,A/A,G/G,A/A,G/G,A/A,A/A,A/A,G/G,G/G,T/T,T/T,A/A,A/A
    Gale,A/A,A/A,G/G,G/G,A/A,G/G,A/A,G/G,A/A,G/G,A/A,G/G,G/G,G/G,A/A,A/A,A/A,A/A,T/T,T/T
    Heath,A/A,G/G,A/A,G/G,G/G,G/G,G/G,G/G,G/G,A/A,A/A,G/G,G/G,G/G,G/G,G/G,T/T,G/G,G/G,T/T
    """
  expected = """
    Checked 5 pedigrees against 8 samples and 20 markers.
      consistent           3
      reading errors       0
      in conflict          2
      not enough evidence  0

    Explanations (each assumes the first suggestion of those above it)
      1. Wrong parent or mislabeled sample
         In conflict: Fern and Gale.
         The markers rule out the cross, but neither parent alone. No exchange or other parent explains it.
         No relative confirms Dune. To tell which it is, sample again.
         The sample of Dune matches Elm, and may be a duplicate.

    Pedigrees as declared
      plant  parents                         agree  conflict  verdict
      Dune   Amber x Birch, then 6 selfings     20         0  consistent
      Elm    Amber x Birch, then 6 selfings     20         0  consistent
      Fern   Dune x Coral, then 6 selfings      16         4  in conflict
      Gale   Dune x Coral, then 6 selfings      16         4  in conflict
      Heath  Birch x Coral, then 6 selfings     20         0  consistent

    """
  expect_report(pedigrees, calls, expected, exit_code: 1)
}

test "a parent's tube that was filled from its mate isn't called an exchange" with scenarios {
  pedigrees = """
    plant,parent1,parent2,selfings
    Elm,Amber,Birch,
    Fern,Amber,Birch,
    """
  calls = """
    sample,m1,m2,m3,m4,m5,m6,m7,m8,m9,m10,m11,m12
    Amber,1/2,1/2,1/2,1/2,1/2,1/2,1/2,1/2,1/2,1/2,1/2,1/2
    Birch,1/2,1/2,1/2,1/2,1/2,1/2,1/2,1/2,1/2,1/2,1/2,1/2
    Elm,1/3,1/3,1/3,1/3,1/3,1/3,2/4,2/4,2/4,2/4,2/4,2/4
    Fern,2/4,2/4,2/4,2/4,2/4,2/4,1/3,1/3,1/3,1/3,1/3,1/3
    """
  expected = """
    Checked 2 pedigrees against 4 samples and 12 markers.
      consistent           0
      reading errors       0
      in conflict          2
      not enough evidence  0

    Explanations (each assumes the first suggestion of those above it)
      1. Wrong parent or mislabeled sample
         In conflict: Elm and Fern.
         The markers rule out the cross, but neither parent alone. No exchange or other parent explains it.
         No relative confirms Amber and Birch. To tell which it is, sample again.
         The sample of Amber matches Birch, and may be a duplicate.
         The sample of Birch matches Amber, and may be a duplicate.

    Pedigrees as declared
      plant  parents        agree  conflict  verdict
      Elm    Amber x Birch      0        12  in conflict
      Fern   Amber x Birch      0        12  in conflict

    """
  expect_report(pedigrees, calls, expected, exit_code: 1)
}

test "a line selfed from an unsampled hybrid of two plants that match isn't exchanged with either"
    with scenarios {
  pedigrees = """
    plant,parent1,parent2,selfings
    North,Amber,Birch,
    Elm,North,North,
    """
  calls = """
    sample,m1,m2,m3,m4,m5,m6,m7,m8,m9,m10,m11,m12
    Amber,1/1,1/1,1/1,1/1,1/1,1/1,1/1,1/1,1/1,1/1,1/1,1/1
    Birch,1/1,1/1,1/1,1/1,1/1,1/1,1/1,1/1,1/1,1/1,1/1,1/1
    Elm,1/1,1/1,1/1,1/1,1/1,1/1,2/2,2/2,2/2,2/2,2/2,2/2
    """
  expected = """
    Checked 2 pedigrees against 3 samples and 12 markers.
      consistent           0
      reading errors       0
      in conflict          1
      not enough evidence  1

    Explanations (each assumes the first suggestion of those above it)
      1. Wrong parent or mislabeled sample
         In conflict: Elm.
         The markers rule out the cross, but neither parent alone. No exchange or other parent explains it.
         No relative confirms Elm, Amber and Birch. To tell which it is, sample again.
         The sample of Amber matches Birch, and may be a duplicate.
         The sample of Birch matches Amber, and may be a duplicate.

    Not enough evidence
      North: it has no sample.

    Pedigrees as declared
      plant  parents        agree  conflict  verdict
      North  Amber x Birch      -         -  not enough evidence
      Elm    North selfed       6         6  in conflict

    """
  expect_report(pedigrees, calls, expected, exit_code: 1)
}

test "a parent's tube that was filled from its offspring isn't confirmed by it" with scenarios {
  pedigrees = """
    plant,parent1,parent2,selfings
    Elm,Amber,Birch,
    Fern,Amber,Coral,
    Gale,Amber,Coral,
    """
  calls = """
    sample,m1,m2,m3,m4,m5,m6,m7,m8,m9,m10,m11,m12
    Amber,1/3,1/3,1/3,1/3,1/3,1/3,1/3,1/3,1/3,1/3,1/3,1/3
    Birch,3/3,3/3,3/3,3/3,3/3,3/3,3/3,3/3,3/3,3/3,3/3,3/3
    Coral,4/4,4/4,4/4,4/4,4/4,4/4,4/4,4/4,4/4,4/4,4/4,4/4
    Elm,1/3,1/3,1/3,1/3,1/3,1/3,1/3,1/3,1/3,1/3,1/3,1/3
    Fern,2/4,2/4,2/4,2/4,2/4,2/4,1/4,1/4,1/4,1/4,1/4,1/4
    Gale,1/4,1/4,1/4,1/4,1/4,1/4,2/4,2/4,2/4,2/4,2/4,2/4
    """
  expected = """
    Checked 3 pedigrees against 6 samples and 12 markers.
      consistent           1
      reading errors       0
      in conflict          2
      not enough evidence  0

    Explanations (each assumes the first suggestion of those above it)
      1. Wrong parent or mislabeled sample
         In conflict: Fern and Gale.
         The markers rule out Amber. No exchange or other parent explains it.
         No relative confirms Amber. To tell which it is, sample again.
         The sample of Amber matches Elm, and may be a duplicate.

    Pedigrees as declared
      plant  parents        agree  conflict  verdict
      Elm    Amber x Birch     12         0  consistent
      Fern   Amber x Coral      6         6  in conflict
      Gale   Amber x Coral      6         6  in conflict

    """
  expect_report(pedigrees, calls, expected, exit_code: 1)
}
