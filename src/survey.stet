// A survey's marks and measurements, and how they're read from CSV.
import csv
import ./marks { Marks }
import ./mistakes { BadLine, Mistake }
import ./quotes

// Four places make its `units` whole tenths of a millimeter.
pub type Meters = Decimal(4)

// Three places make its `units` whole meters.
pub type Kilometers = Decimal(3)

// The distance leveled along a run, in meters. It's 0 if the survey was read without its lengths.
pub type Length = Int where 0 <= it <= 50_000

// One measurement: the mark `to` is higher than the mark `from` by `rise` tenths of a millimeter.
// Marks are positions in `Survey.marks`, and `line` is where the file gives the measurement.
pub data Run { from: Size, to: Size, rise: Int, line: Size, length: Length = 0 }

// Marks and runs are both in the order in which the file first mentions them.
pub data Survey { marks: List<Text>, runs: List<Run> }

const line_ends = ascii_set("\r\n")

pub fn decode(bytes: [u8]) -> Str {
  if bytes.utf8() is some(text) { return text }
  bad = bytes.split('\n').list().find_where(line => line.utf8() is none)
    else panic("lines that are UTF-8 would join up as UTF-8")
  fail BadLine { line: bad + 1, mistake: :not_utf8 }
}

// Reads CSV that has the columns from, to and rise_m, in any order and among any others. With
// `needs_lengths`, it has to have length_km too.
pub fn parse(text: Str, needs_lengths: Bool = false) -> Survey {
  // A named reader would refuse other columns that share a heading.
  var rows = csv.reader(text, ',')
  lines = text.lines()
  if not next_row(edit rows, lines) { fail BadLine { line: rows.line, mistake: :missing_column } }
  width = rows.row.size
  from_column = column(rows, "from")
  to_column = column(rows, "to")
  rise_column = column(rows, "rise_m")
  length_column = if needs_lengths { column(rows, "length_km", :no_lengths) } else { none }

  var marks = Marks.new(), runs = List<Run>()
  while next_row(edit rows, lines) {
    line = rows.line
    if rows.row.size != width { fail csv.ParseError { line, kind: :wrong_cell_count } }
    from = marks.number(rows.row[from_column], line)
    to = marks.number(rows.row[to_column], line)
    if from == to { fail BadLine { line, mistake: :same_mark } }
    rise = Meters.read(rows.row[rise_column].trim()) else fail BadLine { line, mistake: :bad_rise }
    length = if length_column is some(at) { read_length(rows.row[at], line) } else { 0 }
    runs.push(Run { from, to, rise: rise.units, line, length })
  }

  if runs.is_empty() { fail BadLine { line: rows.line, mistake: :no_runs } }
  Survey { marks: marks.names, runs }
}

fn read_length(cell: Str, line: Size) -> Length {
  if Kilometers.read(cell.trim()) is some(given) and given > 0 {
    if Length.of(given.units) is some(length) { return length }
  }

  fail BadLine { line, mistake: :bad_length }
}

// `lines` is all of the reader's text.
fn next_row(edit rows: csv.Reader, lines: [Str]) -> Bool {
  has_row = rows.next() catch e {
    // The reader only stumbles at a later quote, but the mistake is where the dittos begin.
    if quotes.diagnose(lines[rows.line - 1..e.line], cells: none) is not none {
      fail BadLine { line: rows.line, mistake: :stray_quote }
    }

    fail e
  }

  if not has_row { return false }
  last_line = rows.line + rows.row.sum(cell => cell.count("\n"))
  if quotes.diagnose(lines[rows.line - 1..last_line], rows.row) is not none {
    fail BadLine { line: rows.line, mistake: :stray_quote }
  }

  true
}

// The reader has to be at the header.
fn column(rows: csv.Reader, name: Str, if_missing: Mistake = :missing_column) -> Size {
  headings = rows.row.map(cell => heading_of(cell))
  if headings.count(heading => heading == name) > 1 {
    fail csv.ParseError { line: rows.line, kind: :duplicate_column }
  }

  headings.find_where(heading => heading == name)
    else fail BadLine { line: rows.line, mistake: if_missing }
}

fn heading_of(cell: Str) -> Text { cell.trim().lower_ascii() }

// Whether the first row names the columns from, to and rise_m, whatever else is wrong with the
// text. If that row isn't even CSV, its first line is split at the commas.
pub fn has_header(text: Str) -> Bool {
  var rows = csv.reader(text, ',')
  cells = if rows.next() catch _ { false } {
    rows.row
  } else {
    text.trim_start().split_in(line_ends)[0].replace("\"", "").split(',').map(cell => "{cell}")
  }

  ["from", "to", "rise_m"].all(name => cells.any(cell => heading_of(cell) == name))
}
