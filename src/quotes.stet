// To CSV, a stray quote opens a cell that takes in all that's before the next quote, even the
// measurements on later lines. This tells such a row from one with a real note of several lines.

const cell_ends = ascii_set(",\n")

// What gives a stray quote away. In each example, two measurements have become one row.
pub type Sign =
  // A quote stands alone in a cell. This is the only sign that doesn't need whole lines, so it's
  // found even if a later line is short, has its rise dittoed too, or isn't CSV.
  //     A,B,1.0,Ann,"
  //     B,A,"
  | ditto

  // Quotes in one column have put a whole row into a cell.
  //     A,B,1.0,"windy
  //     B,A,-1.0,pipe 6"
  | row_in_a_cell

  // Quotes in several columns have shared a row out among the cells, so it only shows in the lines.
  //     A,"windy,B,pipe 6",1.0,"calm
  //     B,calm,A,pipe 6",-1.0,calm
  | row_across_cells

// Returns the first sign, if any, that these lines were more than one row. `cells` is what CSV made
// of them, or none if it gave up.
pub fn diagnose(lines: [Str], cells: [Text]?) -> Sign? {
  if lines.size < 2 { return none }

  // A measurement has at least three cells.
  if lines.count(line => line.count(",") >= 2) >= 2 and has_a_ditto(lines) { return :ditto }
  row = try cells
  if row.any(cell => cell.has('\n') and is_a_rows_worth(cell, row.size)) { return :row_in_a_cell }
  if lines.count(line => is_a_rows_worth(line, row.size)) >= 2 { return :row_across_cells }
  none
}

// A quote that begins a later line only ends a note.
fn has_a_ditto(lines: [Str]) -> Bool {
  has_a_lone_quote(lines[0]) or lines[1..].any(line => has_a_lone_quote(line.trim_prefix("\"")))
}

fn has_a_lone_quote(line: Str) -> Bool { line.split(',').any(part => part.trim() == "\"") }

// Whether there are commas enough for `width` cells, with a rise among them.
fn is_a_rows_worth(text: Str, width: Size) -> Bool {
  text.count(",") >= width - 1
    and text.split_in(cell_ends).any(part => part.trim().to_float() is not none)
}
