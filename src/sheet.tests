import csv as reading
import ./model
import ./picture
import ./samples
import ./tolerance { Tolerance }
import ./viewer

fn rows_below_header(rows: Str, max_suspects: Limit? = none) -> Text {
  measured = samples.survey_from(rows)
  csv(measured, findings.examine(measured, :flat(30)), max_suspects).trim_prefix(header)
}

test "a cell is quoted only if it has a comma or a quote, and names have nothing added" {
  expect rows_below_header(`"6""pipe",B,0`) == ",dangling,,,,2,\"6\"\"pipe > B\"\n"
  name = each("\u{feff}A", "=A", "A;'B'", "רציף")
  expect rows_below_header("{name},B,0") == ",dangling,,,,2,{name} > B\n"
}

test "a small negative error keeps its sign, and a huge one is exact" {
  expect rows_below_header("A,B,0 A,B,0.0003") == "L1,ok,-0.3,3.0,,2 -3,A > B > A\n"
  expect rows_below_header("A,B,900000000000000 B,A,900000000000000.0001")
    .starts_with("L1,out,1800000000000000000.1,3.0,,2 3,")
}

test "suspects are listed by group and then by line" {
  expect rows_below_header("A,B,0.0035 A,C,0.0001 B,C,0 C,D,-0.002 D,A,0")
    .ends_with("\nS1,suspect,,,,2,A > B\nS1,suspect,,,,4,B > C\nS2,suspect,,,,3,A > C\n")
}

test "a group that doesn't fit is left out whole, and so are those after it" {
  (limit, ending) = each(
    (1, " > A\n,unlisted,,,,,3 more suspects\n"),
    (2, "\nS1,suspect,,,,2,A > B\nS1,suspect,,,,4,B > C\n,unlisted,,,,,1 more suspect\n"),
  )

  expect rows_below_header("A,B,0.0035 A,C,0.0001 B,C,0 C,D,-0.002 D,A,0", limit).ends_with(ending)
}

test "the list stops short of the limit rather than split a later group" {
  expect rows_below_header("A,C,0.0001 A,B,0.0035 B,C,0 C,D,-0.002 D,A,0", 2)
    .ends_with("\nS1,suspect,,,,2,A > C\n,unlisted,,,,,2 more suspects\n")
}

test "a thousand left out are written with a comma, in one cell" {
  measured = samples.ring(1001, rise: 1)
  expect csv(measured, findings.examine(measured, :flat(30)), 1000)
    .ends_with("\n,unlisted,,,,,\"1,001 more suspects\"\n")
}

// A figure such as "-2.0" or "0.040", in units of its last place.
fn units(figure: Str) -> Int {
  figure.replace(".", "").to_int() else panic("{figure} isn't a figure")
}

// Works a loop's row out again from the file's lines that it names.
fn expect_row_adds_up(cells: [Text], measured: Survey, tolerance: Tolerance) {
  [_, status, error, allowed, length, lines, marks] = cells else panic("a row has seven cells")
  var total = 0, meters = 0, names = marks.split_text(" > ").list()
  for at, word in lines.words().list() {
    run = measured.runs[units(word).abs() - 2]
    (from, to) = if units(word) > 0 { (run.from, run.to) } else { (run.to, run.from) }
    expect names[at] == measured.marks[from] and names[at + 1] == measured.marks[to]
    total += units(word).sign() * run.rise
    meters += run.length
  }

  expect names.size == lines.words().count() + 1 and names.first() == names.last()
  expect units(error) == total and units(allowed) == model.allowance(tolerance, meters)
  expect status == if total.abs() <= units(allowed) { "ok" } else { "out" }
  expect if meters == 0 { length == "" } else { units(length) == meters }
}

fn expect_picture_shows(cells: [Text], svg: Str) {
  [item, status, error, allowed, length, lines, marks] = cells else panic("a row has seven cells")
  (seen, listed) = (viewer.chart(svg), viewer.listed(svg).join(" "))
  if status is "suspect" | "dangling" {
    title = "line {lines}: {marks.replace(">", "→")}, "
    expect seen.runs.any(run => run.title.starts_with(title) and run.class == "run {status}")
    return
  }

  shown = "{if units(error) > 0 { "+" } else { "" }}{error.replace("-", "−")} mm"
  expect seen.tags.any(tag => {
    tag.name == item and tag.error == shown and (tag.class == "tag") == (status == "ok")
  })

  verdict = if status == "ok" { "" } else { ", out of tolerance" }
  limit = if length == "" { "" } else { " {length} km, allowed ±{allowed} mm" }
  expect listed.contains(" {item} {shown}{verdict}{limit} {marks.replace(">", "→")} lines ")
}

test "the sheet adds up by hand, and agrees with the picture and the verdict" (seed: u64) {
  plain = samples.tangle(seed, 7, 9)
  (measured, tolerance) = match seed % 3 {
    0 => (plain, Tolerance.flat(3))
    1 => (samples.with_lengths(plain, seed), Tolerance.per_root_km(3, none))
    else => (samples.with_lengths(plain, seed), Tolerance.per_root_km(1, 3))
  }

  found = findings.examine(measured, tolerance)
  (svg, verdict) = (picture.svg(measured, found), wording.verdict(found))
  rows = reading.rows(csv(measured, found), ',')[1..]
  for cells in rows {
    expect_picture_shows(cells, svg)
    if cells[0].starts_with("L") {
      expect_row_adds_up(cells, measured, tolerance)
    } else if tolerance.needs_lengths() {
      expect units(cells[4]) == measured.runs[units(cells[5]) - 2].length
    }
  }

  [ok, out, suspect, dangling] = ["ok", "out", "suspect", "dangling"].map(
    status => rows.count(cells => cells[1] == status)
  ) else panic("there are four counts")
  seen = viewer.chart(svg)
  expect seen.tags.size == ok + out
  expect seen.badges.map(badge => badge.name).sorted()
    == rows.filter(cells => cells[1] == "suspect").map(cells => cells[0]).sorted()
  expect seen.runs.count(run => run.class == "run dangling") == dangling
  expect verdict.starts_with(if out == 0 { "Every loop" } else { "{out} of {ok + out} loop" })
  expect verdict.contains(". {suspect} measurement") == (suspect > 0)
  expect verdict.contains("Nothing checks {dangling} ") == (dangling > 0)
  expect svg.contains(">{verdict}</text>")
}
