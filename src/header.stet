// The first row of a file of measurements. It says where the columns are, and it's how --out knows
// a file that it mustn't replace.
import csv
import ./mistakes { BadLine, Mistake }

const required: List<Text> = ["from", "to", "rise_m"]
const line_ends = ascii_set("\r\n")

// Positions in a row, which has `count` cells. `length` is none unless lengths are needed.
pub data Columns { from: Size, to: Size, rise: Size, length: Size?, count: Size }

// Finds the columns in the header, which is on this line.
pub fn columns(cells: [Text], line: Size, needs_lengths: Bool) -> Columns {
  [from, to, rise] = required.map(name => column(cells, line, name, :missing_column))
    else panic("three columns are required")
  length = if needs_lengths { column(cells, line, "length_km", :no_lengths) } else { none }
  Columns { from, to, rise, length, count: cells.size }
}

fn column(cells: [Text], line: Size, name: Str, if_missing: Mistake) -> Size {
  if cells.count(cell => names(cell, name)) > 1 {
    fail csv.ParseError { line, kind: :duplicate_column }
  }

  cells.find_where(cell => names(cell, name)) else fail BadLine { line, mistake: if_missing }
}

fn names(cell: Str, name: Str) -> Bool { cell.trim().lower_ascii() == name }

// Whether a file's first row has the required columns, whatever else is wrong with it. `read_line`
// gives the file's lines in turn. Only that row is read, since the rest may be huge, or not text.
pub fn begins_a_survey<E>(read_line: fn() -> List<u8>? fails E) -> Bool {
  cells = cells_of(read_first_row(read_line))
  required.all(name => cells.any(cell => names(cell, name)))
}

// A row goes on for as long as a quote is open.
fn read_first_row<E>(read_line: fn() -> List<u8>? fails E) -> Text {
  var row = "", quotes = 0
  while read_line() is some(bytes) {
    line = bytes.utf8_lossy()
    row.add("{line}\n")
    quotes += line.count("\"")
    if quotes % 2 == 0 and not line.is_empty() { break }
  }

  row
}

// A header with a stray quote or CR line ends isn't CSV, but there are still measurements below it.
// Its first line is then split at the commas.
fn cells_of(row: Str) -> List<Text> {
  var reader = csv.reader(row, ',')
  if reader.next() catch _ { false } { return reader.row }
  row.trim_start().split_in(line_ends)[0].replace("\"", "").split(',').map(cell => "{cell}")
}
