// A survey's marks and measurements, and how they're read from CSV.
import csv
import ./header
import ./marks { Marks }
import ./mistakes { BadLine }
import ./quotes

// Four places make its `units` whole tenths of a millimeter.
pub type Meters = Decimal(4)

// Three places make its `units` whole meters.
pub type Kilometers = Decimal(3)

// The distance leveled along a run, in meters. It's 0 if the survey was read without its lengths.
pub type Length = Int where 0 <= it <= 50_000

// One measurement: the mark `to` is higher than the mark `from` by `rise` tenths of a millimeter.
// Marks are positions in `Survey.marks`, and `line` is where the file gives the measurement.
pub data Run { from: Size, to: Size, rise: Int, line: Size, length: Length = 0 }

// Marks and runs are both in the order in which the file first mentions them.
pub data Survey { marks: List<Text>, runs: List<Run> }

pub fn decode(bytes: [u8]) -> Str {
  if bytes.utf8() is some(text) { return text }
  bad = bytes.split('\n').list().find_where(line => line.utf8() is none)
    else panic("lines that are UTF-8 would join up as UTF-8")
  fail BadLine { line: bad + 1, mistake: :not_utf8 }
}

// Reads CSV that has the columns from, to and rise_m, in any order and among any others. With
// `needs_lengths`, it has to have length_km too.
pub fn parse(text: Str, needs_lengths: Bool = false) -> Survey {
  // A named reader would refuse other columns that share a heading.
  var rows = csv.reader(text, ',')
  lines = text.lines()
  if not next_row(edit rows, lines) { fail BadLine { line: rows.line, mistake: :missing_column } }
  columns = header.columns(rows.row, rows.line, needs_lengths)

  var marks = Marks.new(), runs = List<Run>()
  while next_row(edit rows, lines) {
    line = rows.line
    if rows.row.size != columns.count { fail csv.ParseError { line, kind: :wrong_cell_count } }
    from = marks.number(rows.row[columns.from], line)
    to = marks.number(rows.row[columns.to], line)
    if from == to { fail BadLine { line, mistake: :same_mark } }
    rise = Meters.read(rows.row[columns.rise].trim()) else fail BadLine { line, mistake: :bad_rise }
    length = if columns.length is some(at) { read_length(rows.row[at], line) } else { 0 }
    runs.push(Run { from, to, rise: rise.units, line, length })
  }

  if runs.is_empty() { fail BadLine { line: rows.line, mistake: :no_runs } }
  Survey { marks: marks.names, runs }
}

fn read_length(cell: Str, line: Size) -> Length {
  if Kilometers.read(cell.trim()) is some(given) and given > 0 {
    if Length.of(given.units) is some(length) { return length }
  }

  fail BadLine { line, mistake: :bad_length }
}

// `lines` is all of the reader's text.
fn next_row(edit rows: csv.Reader, lines: [Str]) -> Bool {
  has_row = rows.next() catch e {
    // The reader only stumbles at a later quote, but the mistake is where the dittos begin.
    if quotes.diagnose(lines[rows.line - 1..e.line], cells: none) is not none {
      fail BadLine { line: rows.line, mistake: :stray_quote }
    }

    fail e
  }

  if not has_row { return false }
  last_line = rows.line + rows.row.sum(cell => cell.count("\n"))
  if quotes.diagnose(lines[rows.line - 1..last_line], rows.row) is not none {
    fail BadLine { line: rows.line, mistake: :stray_quote }
  }

  true
}
