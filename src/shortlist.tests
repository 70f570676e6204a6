// These tests compare the sheet and the picture with what they are when there's no limit.
import ./picture
import ./samples
import ./sheet
import ./viewer

// The suspects' rows that fit: the first `limit`, less any that share a badge with the next.
fn rows_that_fit(rows: [Str], limit: Limit) -> List<Text> {
  next_badge = rows.get(limit).map(row => row.cut(',').0)
  rows.first_items(limit).filter(row => row.cut(',').0 != next_badge).map(row => "{row}")
}

fn expect_only_shortened(measured: Survey, found: Findings, limit: Limit) {
  full = sheet.csv(measured, found).lines()
  suspect_rows = full.filter(row => row.contains(",suspect,"))
  kept = rows_that_fit(suspect_rows, limit)
  left_out = suspect_rows.size - kept.size
  words = "{left_out} more suspect{if left_out == 1 { "" } else { "s" }}"

  var wanted = full[..1 + found.closures.size].map(row => "{row}") + kept
  if left_out > 0 { wanted.push(",unlisted,,,,,{words}") }
  for row in full.filter(each => each.starts_with(",dangling,")) { wanted.push(row) }
  expect sheet.csv(measured, found, limit) == "{wanted.join("\n")}\n"

  (whole, short) = (picture.svg(measured, found), picture.svg(measured, found, limit))
  if left_out == 0 {
    expect short == whole
    return
  }

  // The picture's list loses all from the first badge that's left out to the list of loops.
  lines = viewer.listed(whole)
  cut = lines.find(suspect_rows[kept.size].cut(',').0) else panic("a badge isn't listed")
  end = lines.find("Loops") else panic("there's no list of loops")
  expect viewer.listed(short) == lines[..cut] + [words] + lines[end..]
  listed = lines[..cut].count(line => line.starts_with("line "))
  expect short.contains(". {listed + left_out} measurements are suspect.")

  // The heading and the chart may move on the page, and are otherwise the same.
  for panel in [viewer.Panel.heading, :chart] {
    expect viewer.source(short, panel) == viewer.source(whole, panel)
  }
}

test "a limit only shortens the lists of suspects, and never splits a group" (seed: u64) {
  plain = survey.parse("from,to,rise_m\n{samples.traverse_rows(seed, 4, 6).join("\n")}")
  measured = if seed % 2 == 0 { plain } else { samples.with_lengths(plain, seed) }

  // The loosest tolerance that a loop fails tends to give several groups.
  for tenths in reverse 1..25 {
    tolerance = if seed % 2 == 0 { Tolerance.flat(tenths) } else { :per_root_km(1, tenths) }
    found = findings.examine(measured, tolerance)
    if found.failing_count() == 0 and tenths > 1 { continue }
    expect_only_shortened(measured, found, 1 + Int((seed / 2) % u64(found.suspect_count() + 1)))
    return
  }
}

test "every limit is kept, on groups whose lines are mixed in the file" {
  measured = samples.survey_from(
    "A,B,0.0034 C,D,0 D,E,0 B,C,0 E,F,0 F,A,0 A,G,-0.002 G,H,0 H,I,0 I,J,0 J,C,0.0044 F,K,1"
  )
  found = findings.examine(measured, :flat(30))
  expect found.suspects.map(group => group.size) == [2, 4]
  expect_only_shortened(measured, found, each(1..=7))
}
