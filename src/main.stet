// harbor-loops [FILE] [--tolerance MM]
//
// Reads a survey's measurements, and says what it found.
import cli
import csv
import io
import system
import ./findings
import ./survey { Survey }
import ./wording

// One place makes its `units` whole tenths of a millimeter.
type Millimeters = Decimal(1)
type Tolerance = Millimeters where it >= 0, "can't be negative"

// Checks a network of measured height differences.
data Options {
  file: cli.File?,             // CSV with the columns from, to and rise_m (default: standard input)
  tolerance: Tolerance = 3.0,  // how many millimeters a loop may fail to close by
}

Options is cli.Cli { file as "FILE", tolerance as "-t --tolerance MM" }

table Trouble | exit_code: u8 {
  bad_input   | 1
  unreadable  | 2
  output_lost | 3
}

data Failure { trouble: Trouble, message: Text }

fn read_survey(file: cli.File?) -> Survey {
  bytes = io.reader_or_stdin(file?.path()).read_all() catch e {
    fail Failure { trouble: :unreadable, message: "{e}" }
  }

  text = bytes.utf8() else fail Failure { trouble: :bad_input, message: "the input isn't UTF-8" }
  survey.parse(text) catch e {
    message = match e {
      survey.BadLine(bad) => "line {bad.line}: {bad.mistake.message}"
      csv.ParseError(bad) => "{bad}"
    }

    fail Failure { trouble: :bad_input, message }
  }
}

fn run(options: Options) {
  measured = read_survey(options.file)
  found = findings.examine(measured, options.tolerance.units)
  io.write_stdout("{wording.verdict(found)}\n") catch e {
    fail Failure { trouble: :output_lost, message: "{e}" }
  }
}

fn main() -> u8 {
  options = cli.read<Options>("harbor-loops") catch e { return cli.report(e) }
  run(options) catch failure {
    message = system.unquoted_line(failure.message)
    return io.report(failure.trouble.exit_code, "harbor-loops: {message}")
  }

  0
}
