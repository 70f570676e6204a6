// harbor-loops [FILE]
//
// Reads a survey's measurements, and says what it found.
import cli
import csv
import io
import system
import ./survey { Survey }

// Checks a network of measured height differences.
data Options {
  file: cli.File?,  // CSV with the columns from, to and rise_m (default: standard input)
}

Options is cli.Cli { file as "FILE" }

table Trouble | exit_code: u8 {
  bad_input   | 1
  unreadable  | 2
  output_lost | 3
}

data Failure { trouble: Trouble, message: Text }

fn read_survey(file: cli.File?) -> Survey {
  bytes = io.reader_or_stdin(file?.path()).read_all() catch e {
    fail Failure { trouble: :unreadable, message: "{e}" }
  }

  text = bytes.utf8() else fail Failure { trouble: :bad_input, message: "the input isn't UTF-8" }
  survey.parse(text) catch e {
    message = match e {
      survey.BadLine(bad) => "line {bad.line}: {bad.mistake.message}"
      csv.ParseError(bad) => "{bad}"
    }

    fail Failure { trouble: :bad_input, message }
  }
}

fn run(options: Options) {
  measured = read_survey(options.file)
  io.write_stdout("{measured.runs.size} measurements, {measured.marks.size} marks\n") catch e {
    fail Failure { trouble: :output_lost, message: "{e}" }
  }
}

fn main() -> u8 {
  options = cli.read<Options>("harbor-loops") catch e { return cli.report(e) }
  run(options) catch failure {
    message = system.unquoted_line(failure.message)
    return io.report(failure.trouble.exit_code, "harbor-loops: {message}")
  }

  0
}
