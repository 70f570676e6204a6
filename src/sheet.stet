// The closure sheet: the findings as CSV, with a row for each loop, suspect and dangling run.
import ./findings { Findings }
import ./loops
import ./shortlist { Limit }
import ./survey { Run, Survey }
import ./wording

const header = "item,status,error_mm,allowed_mm,length_km,lines,route\n"

pub fn csv(survey: Survey, findings: Findings, max_suspects: Limit? = none) -> Text {
  var sheet: Text = header
  for index in 0..findings.closures.size { sheet.add(loop_row(survey, findings, index)) }
  listed = shortlist.of(findings, max_suspects)
  for at, group in listed.groups {
    for run in group {
      sheet.add(run_row(survey, findings, wording.group_name(at), "suspect", survey.runs[run]))
    }
  }

  if listed.left_out > 0 {
    sheet.add(row(["", "unlisted", "", "", "", "", wording.more_suspects(listed.left_out)]))
  }

  for index, run in survey.runs {
    if findings.is_dangling(index) { sheet.add(run_row(survey, findings, "", "dangling", run)) }
  }

  sheet
}

fn loop_row(survey: Survey, findings: Findings, index: Size) -> Text {
  closure = findings.closures[index]
  row([
    wording.loop_name(index),
    if closure.passes { "ok" } else { "out" },
    wording.signed(closure.error, 1, :sheet),
    wording.unsigned(closure.allowance, 1),
    kilometers(findings, closure.length),
    wording.signed_lines(survey, closure.steps, :sheet),
    wording.route(survey, loops.marks_along(closure.steps, survey.runs), :sheet),
  ])
}

fn run_row(survey: Survey, findings: Findings, item: Str, status: Str, run: Run) -> Text {
  length = kilometers(findings, run.length)
  route = wording.route(survey, [run.from, run.to], :sheet)
  row([item, status, "", "", length, "{run.line}", route])
}

fn kilometers(findings: Findings, meters: Int) -> Text {
  if findings.tolerance.needs_lengths() { wording.unsigned(meters, 3) } else { "" }
}

// No name has a line break. csv's own writer would also quote a name that begins with U+FEFF.
fn row(cells: [Text]) -> Text {
  written = cells.map(cell => {
    if cell.has(',') or cell.has('"') { "\"{cell.replace("\"", "\"\"")}\"" } else { cell }
  })

  "{written.join(",")}\n"
}
