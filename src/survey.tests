import random

fn parse_rows(rows: Str) -> Survey { parse("from,to,rise_m\n{rows}") }

test "marks are numbered as they appear, and runs keep their lines" {
  expect parse_rows("BM1,Gauge,1.2045\n\nGauge,BM2,-0.0001\n") == Survey {
    marks: ["BM1", "Gauge", "BM2"],
    runs: [Run { from: 0, to: 1, rise: 12045, line: 2 }, Run { from: 1, to: 2, rise: -1, line: 4 }],
  }
}

test "a spreadsheet's export is read, whatever its other columns" {
  expect parse("\u{feff}Crew, Rise_m ,To,From\r\nAnn, +2 ,\"Pier, east\", BM1 \r\n")
    == Survey { marks: ["BM1", "Pier, east"], runs: [Run { from: 0, to: 1, rise: 20000, line: 2 }] }
}

test "other columns may share a heading" {
  expect parse("from,Staff,to,Staff,rise_m\nA,1,B,2,0.5\n").runs
    == [Run { from: 0, to: 1, rise: 5000, line: 2 }]
}

test "other columns make no difference, and one of the three can't be repeated" (seed: u64) {
  var rng = random.new(seed)
  needed: List<(Text, Text)> = [("from", "A"), ("to", "B"), ("rise_m", "0.5")]
  others: List<Text> = ["", "note", " Note", "staff", "rise"]
  var columns = needed + List.filled_by(rng.below(6), at => (others[rng.below(5)], "{at}"))
  rng.shuffle(edit columns)
  (header, row) = (columns.map(pair => pair.0).join(","), columns.map(pair => pair.1).join(","))
  expect parse("{header}\n{row}") == parse_rows("A,B,0.5")
  expect parse("{header},{each("from", " To", "RISE_M")}\n{row},1") fails csv.ParseError {
    line: 1,
    kind: :duplicate_column,
  }

  for ragged in ["{row},", row.cut_last(',').0] {
    expect parse("{header}\n{ragged}") fails csv.ParseError { line: 2, kind: :wrong_cell_count }
  }
}

test "an accent names the same mark however it's encoded" {
  expect parse_rows("M\u{f4}le,A,1\nA,Mo\u{302}le,-1").marks == ["M\u{f4}le", "A"]
}

test "a doubled or invisible space doesn't make a second mark" {
  again = each("North  Quay", "North\u{a0}Quay", "North Quay\u{200b}")
  expect parse_rows("North Quay,A,1\nA,{again},-2").marks == ["North Quay", "A"]
}

// Wherever they're put, these leave a name looking as it did.
const unseen: List<Text> = [
  "\u{ad}",
  "\u{34f}",
  "\u{200b}",
  "\u{200c}",
  "\u{200d}",
  "\u{2060}",
  "\u{fe0f}",
  "\u{feff}",
]

const spaces: List<Text> = [" ", "\u{a0}", "\u{2003}", "\u{2009}", "\u{202f}", "\u{3000}"]

// The name with other spaces, and with unseen characters anywhere, even before an accent.
fn respelled(name: Str, edit rng: random.Rng) -> Text {
  var spelling = ""
  for c in " {name} ".chars {
    for _ in 0..1 + Int(c == ' ') * rng.below(3) {
      spelling.add(if c == ' ' { spaces[rng.below(spaces.size)] } else { "{c}" })
      if rng.below(3) == 0 { spelling.add(unseen[rng.below(unseen.size)]) }
    }
  }

  spelling
}

test "names are one mark exactly when they look the same" (seed: u64) {
  var rng = random.new(seed)
  names: List<Text> = ["Mo\u{302}le 1", "Mole 1", "Mole1", "mole 1", "Mole 1 1", "Mole 11"]
  rows = (names + names).map(name => "Hub,{respelled(name, edit rng)},0")
  expect parse_rows(rows.join("\n")).runs.map(run => run.to) == [1, 2, 3, 4, 5, 6, 1, 2, 3, 4, 5, 6]
  expect parse_rows("Hub,{respelled("", edit rng)},0") fails BadLine { mistake: :blank_name, .. }
  expect parse_rows("A B,{respelled("A B", edit rng)},0") fails BadLine { mistake: :same_mark, .. }
}

test "a mark keeps the joiners that its first spelling has" {
  expect parse_rows("A\u{200c}B,C,0\nC,AB,0").marks == ["A\u{200c}B", "C"]
}

test "any rise is read exactly" (rise: Int) {
  size = i128(rise).abs()
  sign = if rise < 0 { "-" } else { "" }
  expect parse_rows("A,B,{sign}{size / 10000}.{Int(size % 10000).zero_pad(4)}").runs[0].rise == rise
}

test "a rise that can't be held exactly is refused" {
  rise = each("1.00005", "", "high", "1.2m", "1 200", "NaN", "999999999999999999")
  expect parse_rows("A,B,1\nB,C,{rise}") fails BadLine { line: 3, mistake: :bad_rise }
}

fn parse_lengths(rows: Str) -> List<Length> {
  parse("from,to,rise_m, Length_km\n{rows}", needs_lengths: true).runs.map(run => run.length)
}

test "a length is read exactly, if it's above 0 and at most 50 km" (meters: u16) {
  rows = "A,B,1,50\nB,C,1, 0.001 \nC,D,1,{meters / 1000}.{Int(meters % 1000).zero_pad(3)}"
  if 0 < meters <= 50_000 {
    expect parse_lengths(rows) == [50_000, 1, Length(meters)]
  } else {
    expect parse_lengths(rows) fails BadLine { line: 4, mistake: :bad_length }
  }
}

test "a bad length is refused by its line, but only if lengths are needed" {
  length = each("", "0", "0.000", "-0.2", "50.001", "0.0005", "0.2451", "about 30 m", "NaN", "1e99")
  rows = "A,B,1,0.2\n\nB,C,1,{length}"
  expect parse_lengths(rows) fails BadLine { line: 4, mistake: :bad_length }
  expect parse("from,to,rise_m,length_km\n{rows}") == parse_rows("A,B,1\n\nB,C,1")
}

test "the column of lengths can't be missing or doubled, if it's needed" {
  expect parse("from,to,rise_m\nA,B,1", needs_lengths: true) fails BadLine {
    line: 1,
    mistake: :no_lengths,
  }

  doubled = "length_km,from,to,rise_m,LENGTH_KM\n1,A,B,1,1"
  expect parse(doubled, needs_lengths: true) fails csv.ParseError {
    line: 1,
    kind: :duplicate_column,
  }

  expect parse(doubled) == parse_rows("A,B,1")
}

test "other mistakes are refused by their line" {
  expect parse("A,B,1\n") fails BadLine { line: 1, mistake: :missing_column }
  expect parse("") fails BadLine { line: 1, mistake: :missing_column }
  expect parse_rows("") fails BadLine { line: 1, mistake: :no_runs }
  expect parse_rows("A, ,1") fails BadLine { line: 2, mistake: :blank_name }
  expect parse_rows("A,B\u{1b}C,1") fails BadLine { line: 2, mistake: :unprintable }
  expect parse_rows("A,A ,0") fails BadLine { line: 2, mistake: :same_mark }
}

test "a decimal comma isn't taken for the end of the rise" {
  expect parse_rows("A,B,1,2045") fails csv.ParseError { line: 2, kind: :wrong_cell_count }
}

type Mark = Int where 0 <= it <= 3
data Row { from: Mark, offset: Mark, rise: Int, follows_empty_line: Bool, has_long_note: Bool }

// Writes the rows, with a note that may take two lines, and returns the line that each starts on.
fn write_rows(edit text: Text, rows: [Row]) -> List<Size> {
  var lines = List<Size>()
  for row in rows {
    if row.follows_empty_line { text.add("\r\n") }
    lines.push(text.count("\n") + 1)
    note = if row.has_long_note { "\"windy,\nsecond try\"" } else { "" }
    text.add("{Meters.units(row.rise)},{note},B{row.from},B{row.from + 1 + row.offset}\n")
  }

  lines
}

test "every row becomes one run, with its own marks, rise and line" (
  first: Row,
  others: List<Row>,
) {
  rows = [first] + others
  var text = "rise_m,note,from,to\n"
  lines = write_rows(edit text, rows)
  measured = parse(text)
  expect measured.runs.size == rows.size and Set.of(measured.marks).size == measured.marks.size
  for at, run in measured.runs {
    expect (run.rise, run.line) == (rows[at].rise, lines[at])
    expect measured.marks[run.from] == "B{rows[at].from}"
    expect measured.marks[run.to] == "B{rows[at].from + 1 + rows[at].offset}"
  }
}

test "a bad row is refused by its number wherever it is" (before: List<Row>, after: List<Row>) {
  for (row, mistake) in [
    ("0.00001,,A,B", Mistake.bad_rise),
    ("1,,A,", :blank_name),
    ("1,,A,A", :same_mark),
  ] {
    var text = "rise_m,note,from,to\n"
    _ = write_rows(edit text, before)
    line = text.count("\n") + 1
    text.add("{row}\n")
    _ = write_rows(edit text, after)
    expect parse(text) fails BadLine(bad) and bad == BadLine { line, mistake }
  }
}

type Place = Int where 0 <= it <= 3
type Note = empty | plain | ditto | opens_a_quote | ends_in_inches

table Note.text(self) -> Str {
  :empty          => ""
  :plain          => "calm"
  :ditto          => "\""
  :opens_a_quote  => "\"windy"
  :ends_in_inches => "pipe 6\""
}

fn line_with_note(take cells: List<Text>, note: Str, place: Place) -> Text {
  cells.insert(place, note)
  cells.join(",")
}

// The line that `parse` refuses, if any.
fn refused_line(text: Str) -> Size? {
  _ = parse(text) catch e {
    return match e {
      BadLine(bad) => bad.line
      csv.ParseError(bad) => bad.line
    }
  }

  none
}

test "whatever stray quotes the notes have, no measurement is lost" (
  first: (Row, Note),
  others: List<(Row, Note)>,
  place: Place,
) {
  rows = [first] + others
  var lines: List<Text> = [line_with_note(["from", "to", "rise_m"], "note", place)]
  for (row, note) in rows {
    if row.follows_empty_line { lines.push("") }
    cells: List<Text> = ["A{row.from}", "B{row.offset}", "{Meters.units(row.rise)}"]
    lines.push(line_with_note(cells, note.text(), place))
  }

  text = lines.join("\n")
  if lines.find_where(line => line.contains("\"")) is some(at) {
    expect refused_line(text) is some(line) and line > at
  } else {
    expect parse(text).runs.map(run => run.rise) == rows.map(((row, _)) => row.rise)
  }
}

// The headings of a file with up to seven columns of notes, before, among or after the others.
fn headings_with_notes(edit rng: random.Rng) -> List<Text> {
  var headings = List<Text>()
  for name in ["from", "to", "rise_m"] { headings.push(name) }
  headings.grow_by(1 + rng.below(7), "note")
  if rng.below(2) == 0 { rng.shuffle(edit headings) }
  headings
}

// A measurement's cells, with each note one of these.
fn cells_under(headings: [Text], notes: [Text], edit rng: random.Rng) -> List<Text> {
  headings.map(heading => match heading {
    "from" => "A"
    "to" => "B"
    "rise_m" => "1.05"
    else => notes[rng.below(notes.size)]
  })
}

test "dittos are refused on the line where they begin, in any columns" (seed: u64) {
  var rng = random.new(seed)
  for _ in 0..50 {
    headings = headings_with_notes(edit rng)
    var lines = [headings, cells_under(headings, ["4 Jan", "\"No 2, No 3\""], edit rng)].map(
      cells => cells.join(",")
    )
    for at in 0..2 + rng.below(3) {
      var cells = cells_under(headings, ["\"", "\"", "\"", "dry", ""], edit rng)

      // A name or a rise can be dittoed too, and a later line can have other flaws or be short.
      flaws: List<Text> = if at == 0 { ["\""] } else { ["\"", "\" ", "6\"", "\"No 2\"", "1.05m"] }
      if at == 0 or rng.below(3) == 0 {
        cells[rng.below(cells.size)] = flaws[rng.below(flaws.size)]
      }

      if at > 0 and rng.below(3) == 0 { cells.truncate(3 + rng.below(cells.size - 2)) }
      lines.push(cells.join(","))
      if rng.below(5) == 0 { lines.push("") }
    }

    text = lines.join(["\n", "\r\n"][rng.below(2)])
    expect (text, refused_line(text)) == (text, 3)
  }
}

test "a file is refused or has all its measurements, whatever quotes its columns have" (seed: u64) {
  var rng = random.new(seed)
  for _ in 0..200 {
    headings = headings_with_notes(edit rng)
    notes = List.filled_by(3, _ => "{Note.all[rng.below(Note.all.size)].text()}")
    rows = List.filled_by(2 + rng.below(2), _ => cells_under(headings, notes, edit rng).join(","))
    text = "{headings.join(",")}\n{rows.join("\n")}"
    if refused_line(text) is none { expect (text, parse(text).runs.size) == (text, rows.size) }
  }
}

test "stray quotes are refused even if they leave both rises showing" {
  text = """
    from,note,note,to,note,note,rise_m,note,note
    A,"windy,calm,B,pipe 6",calm,1.05,calm,"windy
    A,calm,calm,B,calm,pipe 6",1.05,calm,calm
    """

  expect parse(text) fails BadLine { line: 2, mistake: :stray_quote }
}

test "real notes are read in any columns, however many lines they take" (seed: u64) {
  var rng = random.new(seed)
  headings = headings_with_notes(edit rng)
  usual: List<Text> = ["\"pipe 6\"\"\"", "\"windy,\nsecond try\"", "\"second try\n\""]

  // With both figures and many commas, two lines of a row could each be a measurement.
  figures: List<Text> = ["12"]
  commas: List<Text> = ["\"No 2, No 3\"", "\"cold, wet, windy,\nand dark, too\""]
  notes = usual + each(figures, commas)
  rows = List.filled_by(4, _ => cells_under(headings, notes, edit rng).join(","))
  expect parse("{headings.join(",")}\n{rows.join("\n")}").runs.size == 4
}

test "a stray quote in the header doesn't take in the first measurement" {
  expect parse("from,to,rise_m,\"note\nA,B,1,\"\nB,A,-2,\n") fails BadLine {
    line: 1,
    mistake: :stray_quote,
  }
}

test "a real note may have line breaks, commas and figures" {
  note = each(
    "windy,\nsecond try",
    "cold, wet, windy,\nand dark, too",
    "setups:\n12",
    "1, 2, 3, 4",
    "\nwindy, second try",
    "windy,\nsecond try,",
  )
  expect parse("from,to,rise_m,note\nA,B,1,\"{note}\"\nB,A,-1,\n").runs.size == 2
}
