import csv
import random
import ./mistakes { BadLine }
import ./survey { Meters, Row, parse }

test "each sign finds a stray quote that those before it miss" {
  (text, sign) = each(
    ("A,B,1.0,Ann,\"\nB,A,\"", Sign.ditto),
    ("A,B,1.0,\"windy\nB,A,-1.0,pipe 6\"", Sign.row_in_a_cell),
    ("A,\"windy,B,pipe 6\",1.0,\"calm\nB,calm,A,pipe 6\",-1.0,calm", Sign.row_across_cells),
  )

  [row] = csv.rows(text, ',') else panic("CSV makes one row of them")
  expect diagnose(text.lines(), row) == sign
}

// README.md gives this as a limit.
test "an open quote that's closed on a line with too few cells passes as a note" {
  text = "from,to,rise_m,crew,note\nA,B,1,Ann,\"windy\nB,A,-2,pipe 6\"\n"
  expect parse(text).runs.size == 1
}

type Place = Int where 0 <= it <= 3
type Note = empty | plain | ditto | opens_a_quote | ends_in_inches

table Note.text(self) -> Str {
  :empty          => ""
  :plain          => "calm"
  :ditto          => "\""
  :opens_a_quote  => "\"windy"
  :ends_in_inches => "pipe 6\""
}

fn line_with_note(take cells: List<Text>, note: Str, place: Place) -> Text {
  cells.insert(place, note)
  cells.join(",")
}

// The line that `parse` refuses, if any.
fn refused_line(text: Str) -> Size? {
  _ = parse(text) catch e {
    return match e {
      BadLine(bad) => bad.line
      csv.ParseError(bad) => bad.line
    }
  }

  none
}

test "whatever stray quotes the notes have, no measurement is lost" (
  first: (Row, Note),
  others: List<(Row, Note)>,
  place: Place,
) {
  rows = [first] + others
  var lines: List<Text> = [line_with_note(["from", "to", "rise_m"], "note", place)]
  for (row, note) in rows {
    if row.follows_empty_line { lines.push("") }
    cells: List<Text> = ["A{row.from}", "B{row.offset}", "{Meters.units(row.rise)}"]
    lines.push(line_with_note(cells, note.text(), place))
  }

  text = lines.join("\n")
  if lines.find_where(line => line.contains("\"")) is some(at) {
    expect refused_line(text) is some(line) and line > at
  } else {
    expect parse(text).runs.map(run => run.rise) == rows.map(((row, _)) => row.rise)
  }
}

// The headings of a file with up to seven columns of notes, before, among or after the others.
fn headings_with_notes(edit rng: random.Rng) -> List<Text> {
  var headings = List<Text>()
  for name in ["from", "to", "rise_m"] { headings.push(name) }
  headings.grow_by(1 + rng.below(7), "note")
  if rng.below(2) == 0 { rng.shuffle(edit headings) }
  headings
}

// A measurement's cells, with each note one of these.
fn cells_under(headings: [Text], notes: [Text], edit rng: random.Rng) -> List<Text> {
  headings.map(heading => match heading {
    "from" => "A"
    "to" => "B"
    "rise_m" => "1.05"
    else => notes[rng.below(notes.size)]
  })
}

test "dittos are refused on the line where they begin, in any columns" (seed: u64) {
  var rng = random.new(seed)
  for _ in 0..50 {
    headings = headings_with_notes(edit rng)
    var lines = [headings, cells_under(headings, ["4 Jan", "\"No 2, No 3\""], edit rng)].map(
      cells => cells.join(",")
    )
    for at in 0..2 + rng.below(3) {
      var cells = cells_under(headings, ["\"", "\"", "\"", "dry", ""], edit rng)

      // A name or a rise can be dittoed too, and a later line can have other flaws or be short.
      flaws: List<Text> = if at == 0 { ["\""] } else { ["\"", "\" ", "6\"", "\"No 2\"", "1.05m"] }
      if at == 0 or rng.below(3) == 0 {
        cells[rng.below(cells.size)] = flaws[rng.below(flaws.size)]
      }

      if at > 0 and rng.below(3) == 0 { cells.truncate(3 + rng.below(cells.size - 2)) }
      lines.push(cells.join(","))
      if rng.below(5) == 0 { lines.push("") }
    }

    text = lines.join(["\n", "\r\n"][rng.below(2)])
    expect (text, refused_line(text)) == (text, 3)
  }
}

test "a file is refused or has all its measurements, whatever quotes its columns have" (seed: u64) {
  var rng = random.new(seed)
  for _ in 0..200 {
    headings = headings_with_notes(edit rng)
    notes = List.filled_by(3, _ => "{Note.all[rng.below(Note.all.size)].text()}")
    rows = List.filled_by(2 + rng.below(2), _ => cells_under(headings, notes, edit rng).join(","))
    text = "{headings.join(",")}\n{rows.join("\n")}"
    if refused_line(text) is none { expect (text, parse(text).runs.size) == (text, rows.size) }
  }
}

test "stray quotes are refused even if they leave both rises showing" {
  text = """
    from,note,note,to,note,note,rise_m,note,note
    A,"windy,calm,B,pipe 6",calm,1.05,calm,"windy
    A,calm,calm,B,calm,pipe 6",1.05,calm,calm
    """

  expect parse(text) fails BadLine { line: 2, mistake: :stray_quote }
}

test "real notes are read in any columns, however many lines they take" (seed: u64) {
  var rng = random.new(seed)
  headings = headings_with_notes(edit rng)
  usual: List<Text> = ["\"pipe 6\"\"\"", "\"windy,\nsecond try\"", "\"second try\n\""]

  // With both figures and many commas, two lines of a row could each be a measurement.
  figures: List<Text> = ["12"]
  commas: List<Text> = ["\"No 2, No 3\"", "\"cold, wet, windy,\nand dark, too\""]
  notes = usual + each(figures, commas)
  rows = List.filled_by(4, _ => cells_under(headings, notes, edit rng).join(","))
  expect parse("{headings.join(",")}\n{rows.join("\n")}").runs.size == 4
}

test "a stray quote in the header doesn't take in the first measurement" {
  expect parse("from,to,rise_m,\"note\nA,B,1,\"\nB,A,-2,\n") fails BadLine {
    line: 1,
    mistake: :stray_quote,
  }
}

test "a real note may have line breaks, commas and figures" {
  note = each(
    "windy,\nsecond try",
    "cold, wet, windy,\nand dark, too",
    "setups:\n12",
    "1, 2, 3, 4",
    "\nwindy, second try",
    "windy,\nsecond try,",
  )
  expect parse("from,to,rise_m,note\nA,B,1,\"{note}\"\nB,A,-1,\n").runs.size == 2
}
