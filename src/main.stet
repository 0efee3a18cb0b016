// pedigree-check PEDIGREES MARKERS
//
// Reads the files, and prints the report. No other module uses a file or a stream.
import cli
import io
import system
import ./advice
import ./follow_up { FollowUp, Merged }
import ./lab
import ./pedigree
import ./report { Report }
import ./sheet
import ./standards { MarkerCount, Percent, Standard }
import ./study { Study }

// Checks declared parentage against marker results, and explains the conflicts.
data Options {
  pedigrees: cli.File,  // CSV with the columns plant, parent1, parent2 and perhaps selfings
  markers: cli.File,  // CSV with the column sample, and then one for each marker
  error_rate: Percent = 1,  // how many markers in 100 conflict through reading errors
  min_markers: MarkerCount = 10,  // how many markers have to agree to confirm a pedigree
  missing: List<Text> = [],  // another way that the laboratory writes a missing value
  without: List<Text> = [],  // a marker to leave out of every file
  reread: List<cli.File> = [],  // further readings of the samples, in the form of MARKERS
  resample: List<cli.File> = [],  // samples taken afresh from the plants, in the same form
}

Options is cli.Cli {
  pedigrees as "PEDIGREES"
  markers as "MARKERS"
  error_rate as "--error-rate PERCENT"
  min_markers as "--min-markers N"
  missing as "--missing CODE"
  without as "--without MARKER"
  reread as "--reread FILE"
  resample as "--resample FILE"
}

type Failure = bad_input(Text) | lost_output(Text)

fn load<T: Owned>(file: cli.File, parse: fn(Str) -> T fails sheet.Mistake) -> T {
  path = file.path()
  text = io.read_text(path) catch e { fail Failure.bad_input("{e.unquoted()}") }
  parse(text) catch e { fail Failure.bad_input("{path}: line {e.line}: {e.message}") }
}

fn load_results(options: Options, standard: Standard) -> Merged {
  var reader = lab.Reader(options.missing, options.without)
  given = load(options.markers, text => reader.read(text))
  var so_far = FollowUp(given)
  for file in options.reread {
    so_far.reread(load(file, text => reader.read_rereads(text, given)))
  }

  for file in options.resample {
    so_far.resample(load(file, text => reader.read_resamples(text, given)), standard)
  }

  so_far.merged()
}

// Returns whether any pedigree is in conflict.
fn run(options: Options) -> Bool {
  standard = Standard { error_rate: options.error_rate, min_markers: options.min_markers }
  results = load_results(options, standard)
  pedigrees = load(options.pedigrees, text => pedigree.read(text, results.samples))
  given = Study(take results.rows, pedigrees.parentages, results.verified)
  suggested = advice.advise(given, pedigrees.ancestry, standard)
  checked = Report {
    pedigree: pedigrees,
    markers: results.markers,
    advice: suggested,
    log: results.log,
  }

  io.with_stdout(add => add(checked.text())) catch e {
    fail Failure.lost_output("the report is incomplete: {e.text()}")
  }

  checked.has_conflicts()
}

fn report_error(exit_code: u8, message: Str) -> u8 {
  io.report(exit_code, "pedigree-check: {system.unquoted_line(message)}")
}

fn main() -> u8 {
  options = cli.read<Options>("pedigree-check") catch e { return cli.report(e) }
  has_conflicts = run(options) catch failure {
    return match failure {
      :bad_input(message) => report_error(2, message)
      :lost_output(message) => report_error(3, message)
    }
  }

  if has_conflicts { 1 } else { 0 }
}
