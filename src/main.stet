// harbor-loops [FILE] [--tolerance MM] [--per-root-km K] [--sheet] [--max-suspects N] [--out FILE]
//
// Reads a survey's measurements, draws its loops as SVG or lists them as CSV, and gives the verdict
// on standard error.
import cli
import csv
import io
import system
import ./findings { Findings }
import ./header
import ./mistakes { BadLine }
import ./picture
import ./sheet
import ./shortlist { Limit }
import ./survey { Survey }
import ./tolerance { Tolerance }
import ./wording

// The options are in millimeters. One place makes their `units` the tenths that a Tolerance holds.
type Millimeters = Decimal(1)
type MillimetersAllowed = Millimeters where it >= 0, "can't be negative"
type MillimetersPerRootKm = Millimeters where 0.1 <= it <= 100, "must be from 0.1 to 100"

const default_tolerance: MillimetersAllowed = 3.0

// Draws a network of measured height differences as closed loops, in SVG.
data Options {
  // CSV with the columns from, to and rise_m (default: standard input)
  file: cli.File?,

  // how many millimeters a loop may fail to close by (default: 3.0)
  tolerance: MillimetersAllowed?,

  // allow K mm times the root of its length_km, and at least MM if given
  per_root_km: MillimetersPerRootKm?,

  // print a closure sheet as CSV, and draw the picture only for --out
  sheet: Bool,

  // list at most N suspects, in whole groups, and count the rest
  max_suspects: Limit?,

  // where to save the picture (default: standard output)
  out: cli.File?,
}

Options is cli.Cli {
  file as "FILE",
  tolerance as "-t --tolerance MM",
  per_root_km as "--per-root-km K",
  max_suspects as "--max-suspects N",
  out as "-o --out FILE"
}

fn tolerance_of(options: Options) -> Tolerance {
  match options.per_root_km {
    some(rate) => :per_root_km(rate.units, options.tolerance?.units)
    none => :flat((options.tolerance else default_tolerance).units)
  }
}

table Trouble   | exit_code: u8 {
  bad_input     | 1
  unreadable    | 2
  out_is_survey | 2
  output_lost   | 3
}

data Failure { trouble: Trouble, message: Text }

fn read_input(file: cli.File?) -> List<u8> {
  io.reader_or_stdin(file?.path()).read_all() catch e {
    fail Failure { trouble: :unreadable, message: "{e}" }
  }
}

fn parse_survey(input: [u8], needs_lengths: Bool) -> Survey {
  survey.parse(survey.decode(input), needs_lengths) catch e {
    message = match e {
      BadLine(bad) => "line {bad.line}: {bad.mistake.message}"
      csv.ParseError(bad) => "{bad}"
    }

    fail Failure { trouble: :bad_input, message }
  }
}

// Only an ordinary file is looked into, since reading a pipe or a terminal would wait.
fn holds_measurements(out: Path?, input: Path?) -> Bool {
  path = out else return false
  if input is some(file) and io.is_same_file(file, path) { return true }
  existing = io.stat(path) else return false
  if existing.kind is not :file or existing.size == 0 { return false }
  var reader = io.reader(path)
  header.begins_a_survey(() => reader.read_line())
}

fn save(options: Options, svg: Str) {
  out = options.out?.path()
  if holds_measurements(out, options.file?.path()) {
    fail Failure { trouble: :out_is_survey, message: "--out would overwrite the measurements" }
  }

  io.save_or_print(out, add => add(svg))
}

// The sheet is last, so that a command that fails prints none.
fn write(options: Options, measured: Survey, found: Findings) {
  if options.out is not none or not options.sheet {
    save(options, picture.svg(measured, found, options.max_suspects))
  }

  if options.sheet {
    io.with_stdout(add => add(sheet.csv(measured, found, options.max_suspects)))
  }
}

fn run(options: Options) {
  // The only file that's ever changed is one that was just found to hold no measurements.
  claim before io.save_or_print(saved, _) { last holds_measurements(saved, _) returned false }
  claim never uses files except [files.read, io.save_or_print]

  input = read_input(options.file)
  tolerance = tolerance_of(options)
  measured = parse_survey(input, tolerance.needs_lengths())
  found = findings.examine(measured, tolerance)
  write(options, measured, found) catch io.Error(e) {
    fail Failure { trouble: :output_lost, message: "{e}" }
  }

  io.print_error(wording.verdict(found))
}

fn main() -> u8 {
  options = cli.read<Options>("harbor-loops") catch e { return cli.report(e) }
  run(options) catch failure {
    message = system.unquoted_line(failure.message)
    return io.report(failure.trouble.exit_code, "harbor-loops: {message}")
  }

  0
}
