// Whole reports on markers that conflict in many families.
import server/scenarios
import ../main { expect_report }

test "a marker that's misread in three families is unreliable, however the files are written"
    with scenarios {
  pedigrees = """
    notes;parent2;plant;parent1
    first trial, north field;Birch;Elm;Amber
    ;Coral;Fern;Amber
    ;Coral;Gale;Birch
    """
  calls = """
    sample;m1;m2;m3;m4;m5;m6;m7;m8;m9;m10;m11;m12
    Amber;AA;AA;AA;AA;AA;AA;AA;AA;AA;AA;AA;AA
    Birch;CC;CC;CC;CC;CC;CC;CC;CC;CC;CC;CC;CC
    Coral;GG;GG;GG;GG;GG;GG;GG;GG;GG;GG;GG;GG
    Elm;AC;AC;AC;TT;CA;CA;CA;CA;CA;CA;CA;CA
    Fern;A|G;A:G;AG;TT;GA;GA;GA;GA;GA;GA;GA;GA
    Gale;CG;CG;CG;TT;GC;GC;GC;GC;GC;GC;GC;0/0
    """
  expected = """
    Checked 3 pedigrees against 6 samples and 12 markers.
      consistent           0
      reading errors       3
      in conflict          0
      not enough evidence  0

    Scattered reading errors, and the markers to read again
      Elm: m4
      Fern: m4
      Gale: m4

    Unreliable markers
      m4 conflicts in 3 of 3 families.

    Pedigrees as declared
      plant  parents        agree  conflict  verdict
      Elm    Amber x Birch     11         1  reading errors
      Fern   Amber x Coral     11         1  reading errors
      Gale   Birch x Coral     10         1  reading errors

    """
  expect_report(pedigrees, calls, expected, exit_code: 0, options: "--missing 0")
}

test "markers that fail everywhere are named before any sample is blamed" with scenarios {
  pedigrees = """
    plant,parent1,parent2,selfings
    Elm,Amber,Birch,
    Fern,Amber,Coral,
    Gale,Birch,Dune,
    Heath,Coral,Dune,
    """
  calls = """
    sample,m1,m2,m3,m4,m5,m6,m7,m8,m9,m10,m11,m12
    Amber,1/2,1/2,1/2,1/2,1/2,1/2,1/2,1/2,1/2,1/2,1/2,1/2
    Birch,3/4,3/4,3/4,3/4,3/4,3/4,3/4,3/4,3/4,3/4,3/4,3/4
    Coral,5/6,5/6,5/6,5/6,5/6,5/6,5/6,5/6,5/6,5/6,5/6,5/6
    Dune,7/8,7/8,7/8,7/8,7/8,7/8,7/8,7/8,7/8,7/8,7/8,7/8
    Elm,1/3,2/4,9/9,2/4,1/3,2/4,9/9,1/3,2/3,1/3,1/4,1/4
    Fern,2/6,2/6,9/9,2/5,1/5,2/5,9/9,2/6,2/6,2/5,2/5,2/5
    Gale,4/7,3/8,9/9,3/8,4/7,4/7,9/9,3/8,4/8,3/7,3/8,4/8
    Heath,5/7,6/7,9/9,5/7,6/8,6/7,5/8,6/8,5/8,6/8,6/7,6/8
    """
  expected = """
    Checked 4 pedigrees against 8 samples and 12 markers.
      consistent           0
      reading errors       1
      in conflict          3
      not enough evidence  0

    Explanations (each assumes the first suggestion of those above it)
      Before acting on these, check again without the unreliable m3 and m7.
      1. Mislabeled sample
         In conflict: Elm and Fern.
         The sample of Amber conflicts with its offspring in several families.
         No relative confirms it, and no exchange explains it. Take a new sample.
      2. Wrong parent or mislabeled sample
         In conflict: Gale.
         The markers rule out Birch and Dune. No exchange or other parent explains it.
         No relative confirms Gale and Birch. To tell which it is, sample again.

    Scattered reading errors, and the markers to read again
      Heath: m3

    Unreliable markers
      m3 conflicts in 4 of 4 families.
      m7 conflicts in 3 of 4 families.

    Pedigrees as declared
      plant  parents        agree  conflict  verdict
      Elm    Amber x Birch     10         2  in conflict
      Fern   Amber x Coral     10         2  in conflict
      Gale   Birch x Dune      10         2  in conflict
      Heath  Coral x Dune      11         1  reading errors

    """
  expect_report(pedigrees, calls, expected, exit_code: 1)
}

test "markers that fail because of one stray parent aren't called unreliable" with scenarios {
  pedigrees = """
    plant,parent1,parent2,selfings
    Elm,Amber,Birch,
    Fern,Amber,Coral,
    Gale,Amber,Dune,
    """
  calls = """
    sample,m1,m2,m3,m4,m5,m6,m7,m8,m9,m10,m11,m12
    Amber,9/9,9/9,9/9,9/9,9/9,9/9,9/9,9/9,9/9,9/9,9/9,9/9
    Birch,3/4,3/4,3/4,3/4,3/4,3/4,3/4,3/4,3/4,3/4,3/4,3/4
    Coral,5/6,5/6,5/6,5/6,5/6,5/6,5/6,5/6,5/6,5/6,5/6,5/6
    Dune,7/8,7/8,7/8,7/8,7/8,7/8,7/8,7/8,7/8,7/8,7/8,7/8
    Elm,1/4,2/4,2/4,1/4,2/3,2/3,1/4,2/4,2/4,2/3,1/3,2/4
    Fern,2/6,2/5,2/5,2/6,2/6,2/5,1/5,2/5,2/5,2/5,2/5,1/6
    Gale,2/7,2/7,1/8,1/8,2/7,1/7,1/8,1/8,2/7,2/7,2/8,2/8
    """
  expected = """
    Checked 3 pedigrees against 7 samples and 12 markers.
      consistent           0
      reading errors       0
      in conflict          3
      not enough evidence  0

    Explanations (each assumes the first suggestion of those above it)
      1. Mislabeled sample
         In conflict: Elm, Fern and Gale.
         The sample of Amber conflicts with its offspring in several families.
         No relative confirms it, and no exchange explains it. Take a new sample.

    Pedigrees as declared
      plant  parents        agree  conflict  verdict
      Elm    Amber x Birch      0        12  in conflict
      Fern   Amber x Coral      0        12  in conflict
      Gale   Amber x Dune       0        12  in conflict

    """
  expect_report(pedigrees, calls, expected, exit_code: 1)
}
