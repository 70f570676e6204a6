import ./model

// The page has the heading, the chart and the lists, in that order.
fn chart_of(measured: Survey) -> Text {
  page = svg(measured, findings.examine(measured, 3))
  page.split_text("<g transform=").get(2) else panic("there's no chart")
}

// The line of SVG that draws the measurement on this line of the file.
fn run_element(picture: Str, line: Int) -> Str {
  (_, some(rest)) = picture.cut_text("<g><title>line {line}: ") else panic("the run is missing")
  rest.cut_text("</g>").0
}

test "every mark, run and loop is drawn as what it is" (sample: model.Sample) {
  measured = model.survey_of(sample)
  picture = chart_of(measured)
  expect not picture.contains("NaN") and not picture.contains("inf")
  expect picture.count("<circle class='mark'") == measured.marks.size

  errors =
    model.short_loops(measured.runs).filter_map(set => model.error_around(measured.runs, set))
  expect picture.count("<path class='loop'") == errors.count(error => error.abs() <= 3)
  expect picture.count("<path class='loop failing'") == errors.count(error => error.abs() > 3)

  suspects = model.suspects(measured.runs, 3)
  all_loops = model.every_loop(measured.runs)
  for at, run in measured.runs {
    element = run_element(picture, run.line)
    expect element.contains("'run suspect'") == suspects.has(at)
    expect element.contains("'run dangling'") == not all_loops.any(set => model.has_run(set, at))
  }
}

test "a mark's name can't add markup" {
  measured = model.survey_from("<script>,R&D,1.5")
  picture = svg(measured, findings.examine(measured, 0))
  expect run_element(picture, 2).starts_with("&lt;script&gt; → R&amp;D, +1.5000 m</title>")
  expect not picture.contains("<script")
}

test "each loop is labeled with its error, each mark with its name, and each suspect with its group" (
  sample: model.Sample,
) {
  measured = model.survey_of(sample)
  found = findings.examine(measured, 3)
  picture = chart_of(measured)
  for index, closure in found.closures {
    (before, some(after)) = picture.cut_text(">L{index + 1}</text>") else panic("no label")
    expect after.cut_text("</g>").0.ends_with(">{wording.signed_millimeters(closure.error)}</text>")
    class = before.split_text("<g class=").last() else panic("no tag")
    expect class.starts_with(if closure.passes { "'tag'" } else { "'tag failing'" })
  }

  for name in measured.marks { expect picture.count(">{name}</text>") == 1 }
  for at, group in found.suspects { expect picture.count(">S{at + 1}</text>") == group.size }
}
