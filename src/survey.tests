import random
import ./mistakes { Mistake }

pub fn parse_rows(rows: Str) -> Survey { parse("from,to,rise_m\n{rows}") }

test "marks are numbered as they appear, and runs keep their lines" {
  expect parse_rows("BM1,Gauge,1.2045\n\nGauge,BM2,-0.0001\n") == Survey {
    marks: ["BM1", "Gauge", "BM2"],
    runs: [Run { from: 0, to: 1, rise: 12045, line: 2 }, Run { from: 1, to: 2, rise: -1, line: 4 }],
  }
}

test "a spreadsheet's export is read, whatever its other columns" {
  expect parse("\u{feff}Crew, Rise_m ,To,From\r\nAnn, +2 ,\"Pier, east\", BM1 \r\n")
    == Survey { marks: ["BM1", "Pier, east"], runs: [Run { from: 0, to: 1, rise: 20000, line: 2 }] }
}

test "other columns may share a heading" {
  expect parse("from,Staff,to,Staff,rise_m\nA,1,B,2,0.5\n").runs
    == [Run { from: 0, to: 1, rise: 5000, line: 2 }]
}

test "other columns make no difference, and one of the three can't be repeated" (seed: u64) {
  var rng = random.new(seed)
  needed: List<(Text, Text)> = [("from", "A"), ("to", "B"), ("rise_m", "0.5")]
  others: List<Text> = ["", "note", " Note", "staff", "rise"]
  var columns = needed + List.filled_by(rng.below(6), at => (others[rng.below(5)], "{at}"))
  rng.shuffle(edit columns)
  (header, row) = (columns.map(pair => pair.0).join(","), columns.map(pair => pair.1).join(","))
  expect parse("{header}\n{row}") == parse_rows("A,B,0.5")
  expect parse("{header},{each("from", " To", "RISE_M")}\n{row},1") fails csv.ParseError {
    line: 1,
    kind: :duplicate_column,
  }

  for ragged in ["{row},", row.cut_last(',').0] {
    expect parse("{header}\n{ragged}") fails csv.ParseError { line: 2, kind: :wrong_cell_count }
  }
}

test "any rise is read exactly" (rise: Int) {
  size = i128(rise).abs()
  sign = if rise < 0 { "-" } else { "" }
  expect parse_rows("A,B,{sign}{size / 10000}.{Int(size % 10000).zero_pad(4)}").runs[0].rise == rise
}

test "a rise that can't be held exactly is refused" {
  rise = each("1.00005", "", "high", "1.2m", "1 200", "NaN", "999999999999999999")
  expect parse_rows("A,B,1\nB,C,{rise}") fails BadLine { line: 3, mistake: :bad_rise }
}

fn parse_lengths(rows: Str) -> List<Length> {
  parse("from,to,rise_m, Length_km\n{rows}", needs_lengths: true).runs.map(run => run.length)
}

test "a length is read exactly, if it's above 0 and at most 50 km" (meters: u16) {
  rows = "A,B,1,50\nB,C,1, 0.001 \nC,D,1,{meters / 1000}.{Int(meters % 1000).zero_pad(3)}"
  if 0 < meters <= 50_000 {
    expect parse_lengths(rows) == [50_000, 1, Length(meters)]
  } else {
    expect parse_lengths(rows) fails BadLine { line: 4, mistake: :bad_length }
  }
}

test "a bad length is refused by its line, but only if lengths are needed" {
  length = each("", "0", "0.000", "-0.2", "50.001", "0.0005", "0.2451", "about 30 m", "NaN", "1e99")
  rows = "A,B,1,0.2\n\nB,C,1,{length}"
  expect parse_lengths(rows) fails BadLine { line: 4, mistake: :bad_length }
  expect parse("from,to,rise_m,length_km\n{rows}") == parse_rows("A,B,1\n\nB,C,1")
}

test "the column of lengths can't be missing or doubled, if it's needed" {
  expect parse("from,to,rise_m\nA,B,1", needs_lengths: true) fails BadLine {
    line: 1,
    mistake: :no_lengths,
  }

  doubled = "length_km,from,to,rise_m,LENGTH_KM\n1,A,B,1,1"
  expect parse(doubled, needs_lengths: true) fails csv.ParseError {
    line: 1,
    kind: :duplicate_column,
  }

  expect parse(doubled) == parse_rows("A,B,1")
}

test "other mistakes are refused by their line" {
  expect parse("A,B,1\n") fails BadLine { line: 1, mistake: :missing_column }
  expect parse("") fails BadLine { line: 1, mistake: :missing_column }
  expect parse_rows("") fails BadLine { line: 1, mistake: :no_runs }
  expect parse_rows("A, ,1") fails BadLine { line: 2, mistake: :blank_name }
  expect parse_rows("A,B\u{1b}C,1") fails BadLine { line: 2, mistake: :unprintable }
  expect parse_rows("A,A ,0") fails BadLine { line: 2, mistake: :same_mark }
}

test "a decimal comma isn't taken for the end of the rise" {
  expect parse_rows("A,B,1,2045") fails csv.ParseError { line: 2, kind: :wrong_cell_count }
}

pub type Mark = Int where 0 <= it <= 3
pub data Row { from: Mark, offset: Mark, rise: Int, follows_empty_line: Bool, has_long_note: Bool }

// Writes the rows, with a note that may take two lines, and returns the line that each starts on.
fn write_rows(edit text: Text, rows: [Row]) -> List<Size> {
  var lines = List<Size>()
  for row in rows {
    if row.follows_empty_line { text.add("\r\n") }
    lines.push(text.count("\n") + 1)
    note = if row.has_long_note { "\"windy,\nsecond try\"" } else { "" }
    text.add("{Meters.units(row.rise)},{note},B{row.from},B{row.from + 1 + row.offset}\n")
  }

  lines
}

test "every row becomes one run, with its own marks, rise and line" (
  first: Row,
  others: List<Row>,
) {
  rows = [first] + others
  var text = "rise_m,note,from,to\n"
  lines = write_rows(edit text, rows)
  measured = parse(text)
  expect measured.runs.size == rows.size and Set.of(measured.marks).size == measured.marks.size
  for at, run in measured.runs {
    expect (run.rise, run.line) == (rows[at].rise, lines[at])
    expect measured.marks[run.from] == "B{rows[at].from}"
    expect measured.marks[run.to] == "B{rows[at].from + 1 + rows[at].offset}"
  }
}

test "a bad row is refused by its number wherever it is" (before: List<Row>, after: List<Row>) {
  for (row, mistake) in [
    ("0.00001,,A,B", Mistake.bad_rise),
    ("1,,A,", :blank_name),
    ("1,,A,A", :same_mark),
  ] {
    var text = "rise_m,note,from,to\n"
    _ = write_rows(edit text, before)
    line = text.count("\n") + 1
    text.add("{row}\n")
    _ = write_rows(edit text, after)
    expect parse(text) fails BadLine(bad) and bad == BadLine { line, mistake }
  }
}
