// Whole reports on markers that conflict in many families.
import server/scenarios
import ../main { expect_report }

test "a marker that's misread in three families is unreliable, however the files are written"
    with scenarios {
  pedigrees = """
    notes;parent2;plant;parent1
    first trial, north field;Birch;Elm;Amber
    ;Coral;Fern;Amber
    ;Coral;Gale;Birch
    """
  calls = """
    sample;m1;m2;m3;m4;m5;m6;m7;m8;m9;m10;m11;m12
    Amber;AA;AA;AA;AA;AA;AA;AA;AA;AA;AA;AA;AA
    Birch;CC;CC;CC;CC;CC;CC;CC;CC;CC;CC;CC;CC
    Coral;GG;GG;GG;GG;GG;GG;GG;GG;GG;GG;GG;GG
    Elm;AC;AC;AC;TT;CA;CA;CA;CA;CA;CA;CA;CA
    Fern;A|G;A:G;AG;TT;GA;GA;GA;GA;GA;GA;GA;GA
    Gale;CG;CG;CG;TT;GC;GC;GC;GC;GC;GC;GC;0/0
    """
  expected = """
    Checked 3 pedigrees against 6 samples and 12 markers.
      consistent           0
      reading errors       3
      in conflict          0
      not enough evidence  0

    Scattered reading errors, and the markers to read again
      Elm: m4
      Fern: m4
      Gale: m4

    Unreliable markers
      m4 conflicts in 3 of 3 families.

    Pedigrees as declared
      plant  parents        agree  conflict  verdict
      Elm    Amber x Birch     11         1  reading errors
      Fern   Amber x Coral     11         1  reading errors
      Gale   Birch x Coral     10         1  reading errors

    """
  expect_report(pedigrees, calls, expected, exit_code: 0, options: "--missing 0")
}
