// The command: it reads the reviews, and prints or saves the findings.
import cli
import io
import system
import ./band { Sampling }
import ./calibration { Calibration }
import ./chart
import ./joining { MinPool }
import ./report
import ./reviews { Days }
import ./summary
import ./views { View }

// Charts predicted chances of remembering a word against what learners recalled, as SVG. FILE, or
// standard input, is CSV with the columns predicted (0 to 1), outcome (right or wrong) and days.
data Options {
  file: cli.FileOrDash?,
  out: cli.File?,         // save to this file instead of printing
  report: Bool,           // list the pools as text instead of drawing the chart
  summary: Bool,          // list the size of each range as CSV instead of drawing the chart
  zoom: View?,            // chart just these predictions, as in 0.8,1 (default 0,1)
  min_pool: MinPool = 1,  // join pools of fewer answers than this to their neighbors
  long_from: Days = 7.0,  // a gap of this many days or more is long
  seed: Int = 1,          // the same seed gives the same bands
}
  where not (summary and report), "--summary can't be used with --report",
    zoom is none or not report, "--zoom can't be used with --report",
    zoom is none or not summary, "--zoom can't be used with --summary"

Options is cli.Cli {
  file as "FILE", out as "-o --out", zoom as "--zoom FROM,TO", long_from as "--long-from DAYS"
}

table Step | exit_code: u8 {
  parsing  | 1
  opening  | 2
  writing  | 3
}

type Failure { step: Step, message: Text }

fn refuse_to_overwrite(input: io.Stat?, out: cli.File?) {
  some(named) = out else return
  if input is some(source)
      and source.kind is :file
      and io.stat(named.path()) is some(target)
      and source.device == target.device
      and source.inode == target.inode {
    fail Failure { step: :opening, message: "--out would overwrite the input" }
  }
}

fn read_input(options: Options) -> List<u8> {
  if options.file?.path() is some(path) {
    refuse_to_overwrite(io.stat(path), options.out)
    return io.reader(path).read_all()
  }

  // Standard input is a file after `< FILE`.
  redirected = io.open_stdin() else return io.read_stdin()
  refuse_to_overwrite(redirected.stat(), options.out)
  redirected.read_all()
}

fn render(findings: Calibration, options: Options) -> Text {
  if options.report { return report.write(findings) }
  if options.summary { return summary.write(findings) }
  chart.draw(findings, options.zoom else views.everything)
}

fn run(options: Options) {
  input = read_input(options) catch io.Error(e) { fail Failure { step: :opening, message: "{e}" } }
  all = reviews.parse(input) catch e { fail Failure { step: :parsing, message: e.message() } }
  findings = Calibration(all, options.long_from, Sampling { seed: options.seed }, options.min_pool)
  output = render(findings, options)
  io.save_or_print(options.out?.path(), add => add(output)) catch e {
    fail Failure { step: :writing, message: "couldn't write the output: {e}" }
  }
}

fn main() -> u8 {
  options = cli.read<Options>("honest") catch e { return cli.report(e) }
  run(options) catch e {
    return io.report(e.step.exit_code, "honest: {system.unquoted_line(e.message)}")
  }

  0
}
