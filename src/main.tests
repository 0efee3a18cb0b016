// The command's options, refusals and exit codes, with the real main on a simulated machine. Whole
// reports are in reports/, by subject.
import server/scenarios { CommandResult, run_command, start_command, write_file }

const usual_pedigrees = """
  plant,parent1,parent2,selfings
  Hybrid,Ada,Bo,
  Line,Ada,Bo,5
  Selfed,Hybrid,Hybrid,
  Half,Ada,,
  Orphan,Lost,Bo,
  Faint,Ada,Bo,
  Unsent,Ada,Bo,
  """

const usual_markers = """
  sample,m1,m2,m3
  Ada,A/A,C/C,G/G
  Bo,T/T,G/G,G/G
  Hybrid,T/A,C/G,G/G
  Line,A/A,G/G,G/G
  Selfed,T/T,G/C,G/G
  Half,A/T,C/C,-
  Orphan,T/T,G/G,G/G
  Faint,A/T,-,A/-
  Spare,A/A,C/C,C/C
  """

// The machine starts with those two files, as p and m.
pub fn with_tool(scene: fn()) {
  scenarios.run(
    main,
    autostart: false,
    files: [("p", usual_pedigrees), ("m", usual_markers)],
    scene,
  )
}

// Runs the command on these two files, and on any `files` that the options name.
pub fn expect_report(
  pedigrees: Str,
  calls: Str,
  expected: Str,
  exit_code: u8,
  options: Str = "",
  files: [(Str, Str)] = [],
) {
  with_tool(() => {
    for (name, text) in files { write_file("./{name}", text) }
    write_file("p", pedigrees)
    write_file("m", calls)
    expect run_command("p m {options}") == CommandResult { exit_code, stdout: expected }
  })
}

fn refusal(message: Str) -> CommandResult {
  CommandResult { exit_code: 2, stderr: "pedigree-check: {message}\n" }
}

// ## Output and exit codes

test "a report without conflicts says which pedigrees lack evidence" with scenarios {
  expected = """
    Checked 7 pedigrees against 9 samples and 3 markers.
      consistent           2
      reading errors       0
      in conflict          0
      not enough evidence  5

    Not enough evidence
      Line: it shows too little of Ada and Bo, so the cross may have failed.
      Half: one parent is unknown. It agrees with Ada at 2 markers.
      Orphan: Lost has no sample. It agrees with Bo at 3 markers.
      Faint: it agrees with both parents at only 1 marker, and needs 3.
      Unsent: it has no sample.

    Samples that no pedigree names
      Spare

    Pedigrees as declared
      plant   parents                    agree  conflict  verdict
      Hybrid  Ada x Bo                       3         0  consistent
      Line    Ada x Bo, then 5 selfings      3         0  not enough evidence
      Selfed  Hybrid selfed                  3         0  consistent
      Half    Ada x ?                        0         0  not enough evidence
      Orphan  Lost x Bo                      0         0  not enough evidence
      Faint   Ada x Bo                       1         0  not enough evidence
      Unsent  Ada x Bo                       -         -  not enough evidence

    """
  with_tool(() => {
    expect run_command("p m --min-markers 3") == CommandResult { stdout: expected }
  })
}

test "a file with no pedigrees has no table" with scenarios {
  with_tool(() => {
    write_file("p", "plant,parent1,parent2\n")
    outcome = run_command("p m")
    expect outcome.exit_code == 0 and outcome.stdout.ends_with("  Spare\n")
  })
}

test "scattered conflicts are listed by marker" with scenarios {
  with_tool(() => {
    write_file("p", "plant,parent1,parent2\nLine,Ada,Bo\n")
    expect run_command("p m --error-rate 50 --min-markers 1").stdout
      .contains("again\n  Line: m1 and m2\n")
  })
}

test "the exit code is 1 if there are more conflicts than reading errors explain" with scenarios {
  with_tool(() => {
    write_file("p", "plant,parent1,parent2\nLine,Ada,Bo\n")
    expect run_command("p m").exit_code == 1
    expect run_command("p m --error-rate 12.5").exit_code == 0
    expect run_command("p m --missing A --missing C").exit_code == 0
  })
}

test "a parent is ruled out in either column, where the other is unknown" with scenarios {
  parents = each("Ada,", ",Ada", "Ada,Lost", "Lost,Ada")
  with_tool(() => {
    write_file("p", "plant,parent1,parent2\nBo,{parents}\n")
    outcome = run_command("p m")
    expect outcome.exit_code == 1 and outcome.stdout.contains("The markers rule out Ada.")
  })
}

test "a reader that goes away ends the tool with 141" with scenarios {
  with_tool(() => {
    process = start_command("p m")
    process.close_output()
    expect process.wait_for_exit(1m) == 141
  })
}

// ## Refusals

test "bad input is refused, with its file and line" with scenarios {
  with_tool(() => {
    expect run_command("p x") == refusal("x: no such file or folder")
    expect run_command("m p")
      == refusal(`p: line 1: expected the column "sample", and then one for each marker`)
    write_file("p", "plant,parent1,parent2\nAda,Bo,\nBo,Ada,\n")
    expect run_command("p m") == refusal("p: line 2: Ada is its own ancestor: Ada from Bo from Ada")
    expect run_command("p m --error-rate 101").stderr.contains("should be from 0 to 100")
    expect run_command("p m --min-markers 0").stderr.contains("should be at least 1")
  })
}

test "a loop of ancestors is refused, even through a plant that has no sample" with scenarios {
  calls = """
    sample,m1,m2,m3,m4,m5,m6,m7,m8,m9,m10,m11,m12
    Amber,1/1,1/1,1/1,1/1,1/1,1/1,1/1,1/1,1/1,1/1,1/1,1/1
    Birch,2/2,2/2,2/2,2/2,2/2,2/2,2/2,2/2,2/2,2/2,2/2,2/2
    Elm,1/2,1/2,1/2,1/2,1/2,1/2,1/2,1/2,1/2,1/2,1/2,1/2
    """
  with_tool(() => {
    write_file(
      "p",
      "plant,parent1,parent2,selfings\nElm,Amber,Birch,\nFern,Elm,Birch,\nAmber,Fern,Coral,\n",
    )
    write_file("m", calls)
    expect run_command("p m")
      == refusal("p: line 4: Amber is its own ancestor: Amber from Fern from Elm from Amber")
  })
}

// ## The options for a follow-up

test "markers are left out, and named in the file's order" with scenarios {
  with_tool(() => {
    write_file("p", "plant,parent1,parent2\nLine,Ada,Bo\n")
    outcome = run_command("p m --without m2 --without m1 --min-markers 1")
    expect outcome.exit_code == 0
    expect outcome.stdout.starts_with("Checked 1 pedigree against 9 samples and 1 marker.\n")
    expect outcome.stdout.contains("evidence  0\n\nFollow-up\n  Left out m1 and m2.\n\n")
    expect run_command("p m --without m4")
      == refusal(`m: line 1: there's no marker "m4" to leave out`)
  })
}

test "a reread file has only the marker file's samples and markers" with scenarios {
  with_tool(() => {
    write_file("r", "sample,m1\nAda,A/A\nFren,A/T\n")
    expect run_command("p m --reread r")
      == refusal("r: line 3: the sample Fren isn't in the marker file")
    write_file("r", "sample,m1,m4\n")
    expect run_command("p m --reread r")
      == refusal("r: line 1: the marker m4 isn't in the marker file")
    write_file("r", "sample,m1\nAda,A/A\nAda,A/A\n")
    expect run_command("p m --reread r") == refusal("r: line 3: the sample Ada has two rows")
    expect run_command("p m --reread x") == refusal("x: no such file or folder")
  })
}

test "the options for reading the marker file apply to a reread file too" with scenarios {
  with_tool(() => {
    write_file("r", "sample;m3\nAda;junk\n")
    expect run_command("p m --without m3 --reread r") == run_command("p m --without m3")
    write_file("r", "sample,m1\nAda,0/0\n")
    expect run_command("p m --missing 0 --reread r") == run_command("p m")
  })
}

test "a resample file may bring a sample, which a later one verifies, but no marker"
    with scenarios {
  with_tool(() => {
    write_file("s", "sample,m2,m1\nLost,G/G,T/T\n")
    expect run_command("p m --min-markers 2 --resample s --resample s").stdout.contains("""
      Follow-up
        Lost: this is its first sample.
        Lost: a new sample agrees at 2 markers, and verifies it.

      """)
    expect run_command("p m --resample s --reread s")
      == refusal("s: line 2: the sample Lost isn't in the marker file")
    write_file("s", "sample,m4\n")
    expect run_command("p m --resample s")
      == refusal("s: line 1: the marker m4 isn't in the marker file")
  })
}
