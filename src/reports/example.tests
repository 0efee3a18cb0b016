// The two runs that README.md shows.
import server/scenarios { CommandResult, run_command, write_file }
import ../main { with_tool }

const example_pedigrees: [u8] = embed "../../example/pedigrees.csv"
const example_markers: [u8] = embed "../../example/markers.csv"
const example_report: [u8] = embed "../../example/report.txt"

test "the example tells a swap, a wrong parent, a stray sample and a misreading apart"
    with scenarios {
  with_tool(() => {
    write_file("p", example_pedigrees)
    write_file("m", example_markers)
    expect run_command("p m") == CommandResult { exit_code: 1, stdout: example_report.utf8_lossy() }
  })
}

const example_reread: [u8] = embed "../../example/reread.csv"
const example_resample: [u8] = embed "../../example/resample.csv"
const example_follow_up: [u8] = embed "../../example/follow-up.txt"

test "the example's follow-up leaves only the wrong parent" with scenarios {
  with_tool(() => {
    write_file("p", example_pedigrees)
    write_file("m", example_markers)
    write_file("r", example_reread)
    write_file("s", example_resample)
    expect run_command("p m --without M30 --reread r --resample s")
      == CommandResult { exit_code: 1, stdout: example_follow_up.utf8_lossy() }
  })
}
