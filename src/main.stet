// The command: it reads the reviews, and prints or saves the findings.
import cli
import io
import system
import ./band { Sampling }
import ./calibration { Calibration }
import ./chart
import ./report
import ./reviews { Days }

// Charts predicted chances of remembering a word against what learners recalled, as SVG. FILE, or
// standard input, is CSV with the columns predicted (0 to 1), outcome (right or wrong) and days.
data Options {
  file: cli.FileOrDash?,
  out: cli.File?,         // save to this file instead of printing
  report: Bool,           // list the pools as text instead of drawing the chart
  long_from: Days = 7.0,  // a gap of this many days or more is long
  seed: Int = 1,          // the same seed gives the same bands
}

Options is cli.Cli {
  file as "FILE", out as "-o --out", long_from as "--long-from DAYS"
}

table Step | exit_code: u8 {
  parsing  | 1
  opening  | 2
  writing  | 3
}

type Failure { step: Step, message: Text }

fn read_input(options: Options) -> List<u8> {
  path = options.file?.path()
  if path is some(input) and options.out is some(out) and io.is_same_file(input, out.path()) {
    fail Failure { step: :opening, message: "--out would overwrite the input" }
  }

  io.reader_or_stdin(path).read_all()
}

fn run(options: Options) {
  input = read_input(options) catch io.Error(e) { fail Failure { step: :opening, message: "{e}" } }
  all = reviews.parse(input) catch e { fail Failure { step: :parsing, message: e.message() } }
  findings = Calibration(all, options.long_from, Sampling { seed: options.seed })
  output = if options.report { report.write(findings) } else { chart.draw(findings) }
  io.save_or_print(options.out?.path(), add => add(output)) catch e {
    fail Failure { step: :writing, message: "couldn't write the output: {e}" }
  }
}

fn main() -> u8 {
  options = cli.read<Options>("honest") catch e { return cli.report(e) }
  run(options) catch e {
    return io.report(e.step.exit_code, "honest: {system.unquoted_line(e.message)}")
  }

  0
}
