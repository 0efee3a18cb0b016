// Whole reports on a stray sample, and on the relatives that may confirm one.
import server/scenarios
import ../main { expect_report }

test "conflicts behind an unsampled hybrid may be either parent's sample, or its cross"
    with scenarios {
  pedigrees = """
    plant,parent1,parent2,selfings
    Hybrid,Amber,Birch,
    Elm,Hybrid,Coral,
    Fern,Hybrid,Dune,
    Gale,Coral,Dune,
    """
  calls = """
    sample,m1,m2,m3,m4,m5,m6,m7,m8,m9,m10,m11,m12
    Amber,1/1,1/1,1/1,1/1,1/1,1/1,1/1,1/1,1/1,1/1,1/1,1/1
    Birch,2/2,2/2,2/2,2/2,2/2,2/2,2/2,2/2,2/2,2/2,2/2,2/2
    Coral,3/3,3/3,3/3,3/3,3/3,3/3,3/3,3/3,3/3,3/3,3/3,3/3
    Dune,4/4,4/4,4/4,4/4,4/4,4/4,4/4,4/4,4/4,4/4,4/4,4/4
    Elm,1/3,1/3,1/3,1/3,1/3,1/3,9/3,9/3,9/3,9/3,9/3,9/3
    Fern,9/4,9/4,9/4,9/4,9/4,9/4,1/4,1/4,1/4,1/4,1/4,1/4
    Gale,3/4,3/4,3/4,3/4,3/4,3/4,3/4,3/4,3/4,3/4,3/4,3/4
    """
  expected = """
    Checked 4 pedigrees against 7 samples and 12 markers.
      consistent           1
      reading errors       0
      in conflict          2
      not enough evidence  1

    Explanations (each assumes the first suggestion of those above it)
      1. Wrong parent or mislabeled sample
         In conflict: Elm and Fern.
         The samples of Amber and Birch are in all of these crosses, and any one may be mislabeled.
         No exchange explains it. Take new samples.
         Or a parent of Hybrid is wrong, since all these conflicts go back to that cross.

    Not enough evidence
      Hybrid: it has no sample.

    Pedigrees as declared
      plant   parents         agree  conflict  verdict
      Hybrid  Amber x Birch       -         -  not enough evidence
      Elm     Hybrid x Coral      6         6  in conflict
      Fern    Hybrid x Dune       6         6  in conflict
      Gale    Coral x Dune       12         0  consistent

    """
  expect_report(pedigrees, calls, expected, exit_code: 1)
}

test "a line selfed from an unknown side doesn't confirm its other parent" with scenarios {
  pedigrees = """
    plant,parent1,parent2,selfings
    Elm,Amber,Birch,
    Iris,Amber,Birch,
    Fern,Elm,Old Red,1
    """
  calls = """
    sample,m1,m2,m3,m4,m5,m6,m7,m8,m9,m10,m11,m12
    Amber,A/A,A/A,A/A,A/A,A/A,A/A,G/G,G/G,G/G,G/G,G/G,G/G
    Birch,A/A,A/A,A/A,A/A,A/A,A/A,A/A,A/A,A/A,A/A,A/A,A/A
    Elm,G/G,G/G,G/G,G/G,G/G,G/G,A/A,A/A,A/A,A/A,A/A,A/A
    Iris,A/A,A/A,A/A,A/A,A/A,A/A,A/G,A/G,A/G,A/G,A/G,A/G
    Fern,A/G,A/G,A/G,A/G,A/G,A/G,A/G,A/G,A/G,A/G,A/G,A/G
    """
  expected = """
    Checked 3 pedigrees against 5 samples and 12 markers.
      consistent           1
      reading errors       0
      in conflict          1
      not enough evidence  1

    Explanations (each assumes the first suggestion of those above it)
      1. Mislabeled sample
         In conflict: Elm.
         The markers rule out Amber and Birch. No exchange or other parent explains it.
         Unless both parents are wrong, take a new sample of Elm.

    Not enough evidence
      Fern: Old Red has no sample. It agrees with Elm at 12 markers.

    Pedigrees as declared
      plant  parents                        agree  conflict  verdict
      Elm    Amber x Birch                      0        12  in conflict
      Iris   Amber x Birch                     12         0  consistent
      Fern   Elm x Old Red, then 1 selfing      0         0  not enough evidence

    """
  expect_report(pedigrees, calls, expected, exit_code: 1)
}

test "a line selfed from an unknown side isn't confirmed by its own cross" with scenarios {
  pedigrees = """
    plant,parent1,parent2,selfings
    Elm,Amber,Old Red,1
    Fern,Elm,Coral,
    Gale,Elm,Coral,
    """
  calls = """
    sample,m1,m2,m3,m4,m5,m6,m7,m8,m9,m10,m11,m12
    Amber,A/A,A/A,A/A,A/A,A/A,A/A,G/G,G/G,G/G,G/G,G/G,G/G
    Coral,A/A,A/A,A/A,A/A,A/A,A/A,A/A,A/A,A/A,A/A,A/A,A/A
    Elm,A/G,A/G,A/G,A/G,A/G,A/G,A/G,A/G,A/G,A/G,G/G,G/G
    Fern,A/A,A/A,A/A,A/A,A/A,A/A,A/G,A/G,A/G,A/G,A/A,A/A
    Gale,A/G,A/G,A/G,A/G,A/G,A/G,A/A,A/A,A/A,A/A,A/A,A/A
    """
  expected = """
    Checked 3 pedigrees against 5 samples and 12 markers.
      consistent           0
      reading errors       0
      in conflict          2
      not enough evidence  1

    Explanations (each assumes the first suggestion of those above it)
      1. Wrong parent or mislabeled sample
         In conflict: Fern and Gale.
         The markers rule out Elm. No exchange or other parent explains it.
         No relative confirms Elm. To tell which it is, sample again.

    Not enough evidence
      Elm: Old Red has no sample. It agrees with Amber at 10 markers.

    Pedigrees as declared
      plant  parents                          agree  conflict  verdict
      Elm    Amber x Old Red, then 1 selfing      0         0  not enough evidence
      Fern   Elm x Coral                         10         2  in conflict
      Gale   Elm x Coral                         10         2  in conflict

    """
  expect_report(pedigrees, calls, expected, exit_code: 1)
}

test "a backcross line that shows nothing of a stray doesn't confirm it" with scenarios {
  pedigrees = """
    plant,parent1,parent2,selfings
    Elm,Amber,Birch,6
    Fern,Coral,Elm,
    Gale,Dune,Elm,
    Iris,Amber,Birch,
    Heath,Fern,Elm,6
    """
  calls = """
    sample,m1,m2,m3,m4,m5,m6,m7,m8,m9,m10,m11,m12
    Amber,1/1,1/1,1/1,1/1,1/1,1/1,1/1,1/1,1/1,1/1,1/1,1/1
    Birch,2/2,2/2,2/2,2/2,2/2,2/2,2/2,2/2,2/2,2/2,2/2,2/2
    Coral,3/3,3/3,3/3,3/3,3/3,3/3,3/3,3/3,3/3,3/3,3/3,3/3
    Dune,4/4,4/4,4/4,4/4,4/4,4/4,4/4,4/4,4/4,4/4,4/4,4/4
    Elm,9/9,9/9,9/9,9/9,9/9,9/9,9/9,9/9,9/9,9/9,9/9,9/9
    Fern,3/1,3/1,3/1,3/1,3/1,3/1,3/2,3/2,3/2,3/2,3/2,3/2
    Gale,4/1,4/1,4/1,4/1,4/1,4/1,4/2,4/2,4/2,4/2,4/2,4/2
    Heath,1/1,1/1,1/1,1/1,3/3,3/3,3/3,3/3,2/2,2/2,2/2,2/2
    Iris,1/2,1/2,1/2,1/2,1/2,1/2,1/2,1/2,1/2,1/2,1/2,1/2
    """
  expected = """
    Checked 5 pedigrees against 9 samples and 12 markers.
      consistent           1
      reading errors       0
      in conflict          3
      not enough evidence  1

    Explanations (each assumes the first suggestion of those above it)
      1. Mislabeled sample
         In conflict: Elm, Fern and Gale.
         The sample of Elm conflicts with both its parents and its offspring.
         No relative confirms it, and no exchange explains it. Take a new sample.

    Not enough evidence
      Heath: it shows too little of Elm, so the cross may have failed.

    Pedigrees as declared
      plant  parents                         agree  conflict  verdict
      Elm    Amber x Birch, then 6 selfings      0        12  in conflict
      Fern   Coral x Elm                         0        12  in conflict
      Gale   Dune x Elm                          0        12  in conflict
      Iris   Amber x Birch                      12         0  consistent
      Heath  Fern x Elm, then 6 selfings        12         0  not enough evidence

    """
  expect_report(pedigrees, calls, expected, exit_code: 1)
}

test "a selfed line that shows its parent confirms it" with scenarios {
  pedigrees = """
    plant,parent1,parent2,selfings
    Elm,Amber,Birch,
    Iris,Amber,Birch,
    Heath,Elm,Coral,6
    """
  calls = """
    sample,m1,m2,m3,m4,m5,m6,m7,m8,m9,m10,m11,m12
    Amber,1/1,1/1,1/1,1/1,1/1,1/1,1/1,1/1,1/1,1/1,1/1,1/1
    Birch,2/2,2/2,2/2,2/2,2/2,2/2,2/2,2/2,2/2,2/2,2/2,2/2
    Coral,3/3,3/3,3/3,3/3,3/3,3/3,3/3,3/3,3/3,3/3,3/3,3/3
    Elm,1/9,1/9,1/9,1/9,1/9,1/9,1/9,1/9,1/9,1/9,1/9,1/9
    Iris,1/2,1/2,1/2,1/2,1/2,1/2,1/2,1/2,1/2,1/2,1/2,1/2
    Heath,9/9,9/9,3/3,3/3,3/3,3/3,3/3,3/3,3/3,3/3,3/3,3/3
    """
  expected = """
    Checked 3 pedigrees against 6 samples and 12 markers.
      consistent           2
      reading errors       0
      in conflict          1
      not enough evidence  0

    Explanations (each assumes the first suggestion of those above it)
      1. Wrong parent
         In conflict: Elm.
         The markers rule out Birch. No exchange or other parent explains it.
         Relatives confirm the samples. Ask the breeder.

    Pedigrees as declared
      plant  parents                       agree  conflict  verdict
      Elm    Amber x Birch                     0        12  in conflict
      Iris   Amber x Birch                    12         0  consistent
      Heath  Elm x Coral, then 6 selfings     12         0  consistent

    """
  expect_report(pedigrees, calls, expected, exit_code: 1)
}
