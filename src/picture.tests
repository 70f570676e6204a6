import random
import unicode
import ./model
import ./samples
import ./sheet
import ./viewer

// The line of SVG that draws the measurement on this line of the file.
fn run_element(picture: Str, line: Int) -> Str {
  (_, some(rest)) = picture.cut_text("<g><title>line {line}: ") else panic("the run is missing")
  rest.cut_text("</g>").0
}

test "every mark, run and loop is drawn as what it is" (sample: samples.Sample) {
  measured = samples.survey_of(sample)
  picture = viewer.source(svg(measured, findings.examine(measured, :flat(3))), :chart)
  expect not picture.contains("NaN") and not picture.contains("inf")
  expect picture.count("<circle class='mark'") == measured.marks.size

  errors =
    model.short_loops(measured.runs).filter_map(set => model.error_around(measured.runs, set))
  expect picture.count("<path class='loop'") == errors.count(error => error.abs() <= 3)
  expect picture.count("<path class='loop failing'") == errors.count(error => error.abs() > 3)

  suspects = model.suspects(measured.runs, :flat(3))
  all_loops = model.every_loop(measured.runs)
  for at, run in measured.runs {
    element = run_element(picture, run.line)
    expect element.contains("'run suspect'") == suspects.has(at)
    expect element.contains("'run dangling'") == not all_loops.any(set => model.has_run(set, at))
  }
}

test "a mark's name can't add markup" {
  measured = samples.survey_from("<script>,R&D,1.5")
  picture = svg(measured, findings.examine(measured, :flat(0)))
  expect run_element(picture, 2).starts_with("&lt;script&gt; → R&amp;D, +1.5000 m</title>")
  expect not picture.contains("<script")
}

test "each loop is labeled with its error, each mark with its name, and each suspect with its group" (
  sample: samples.Sample,
) {
  measured = samples.survey_of(sample)
  found = findings.examine(measured, :flat(3))
  picture = viewer.source(svg(measured, found), :chart)
  for index, closure in found.closures {
    (before, some(after)) = picture.cut_text(">L{index + 1}</text>") else panic("no label")
    expect after.cut_text("</g>").0.ends_with(">{wording.signed_millimeters(closure.error)}</text>")
    class = before.split_text("<g class=").last() else panic("no tag")
    expect class.starts_with(if closure.passes { "'tag'" } else { "'tag failing'" })
  }

  for name in measured.marks { expect picture.count(">{name}</text>") == 1 }
  for at, group in found.suspects { expect picture.count(">S{at + 1}</text>") == group.size }
}

fn expect_nothing_cut_off(measured: Survey) {
  picture = svg(measured, findings.examine(measured, :flat(3)))
  (page, extents) = (viewer.page(picture), viewer.extents(picture))
  for at, extent in extents {
    expect page.distance_to(extent.low) == 0.0 and page.distance_to(extent.high) == 0.0
    expect not extents[..at].any(other => other.overlaps(extent))
  }
}

test "the heading, the chart and the lists are on the page, and clear of each other" (seed: u64) {
  expect_nothing_cut_off(samples.tangle(seed, 9, 10))
}

test "the page grows for a wide heading, a tall chart or long lists" {
  pairs = List.filled_by(30, at => "A{at},B{at},0 A{at},B{at},0").join(" ")
  expect_nothing_cut_off(
    each(samples.survey_from("A,B,0"), samples.ring(40), samples.survey_from(pairs))
  )
}

// Adds up a list such as "+2 −4", as a surveyor would from the file, and follows it from mark to
// mark. Returns the error and the route.
fn add_by_hand(measured: Survey, signed_lines: Str) -> (Int, Text) {
  var total = 0, route = List<Size>()
  for word in signed_lines.words() {
    line = word.replace("−", "-").to_int() else panic("{word} isn't a signed line")
    run = measured.runs.first_where(each => each.line == line.abs()) else panic("no such line")
    (from, to) = if line > 0 { (run.from, run.to) } else { (run.to, run.from) }
    if route.is_empty() { route.push(from) }
    expect route.last() == from
    route.push(to)
    total += line.sign() * run.rise
  }

  expect route.first() == route.last()
  (total, route.map(mark => measured.marks[mark]).join(" → "))
}

test "the lists have the suspects, loops that add up by hand, and the dangling runs" (seed: u64) {
  measured = samples.tangle(seed, 8, 10)
  found = findings.examine(measured, :flat(3))
  text = viewer.listed(svg(measured, found)).join(" ")
  (suspects, some(rest)) = text.cut_text("Loops Each error") else panic("no list of loops")
  (entries, dangling) = rest.cut_text(" Dangling runs ")

  expect entries.count(" lines +") == found.closures.size
  for index, entry in entries.split_text(" L").list()[1..] {
    (start, some(signed_lines)) = entry.cut_text(" lines ") else panic("no lines")
    (total, route) = add_by_hand(measured, signed_lines)
    verdict = if total.abs() > 3 { ", out of tolerance" } else { "" }
    expect start == "{index + 1} {wording.signed_millimeters(total)}{verdict} {route}"
    expect total == found.closures[index].error
  }

  groups = suspects.split_text(" S").list()[1..]
  expect groups.size == found.suspects.size
  for at, run in measured.runs {
    line = wording.measurement(measured, run)
    expect (dangling else "").count(line) == Int(found.is_dangling(at))
    for index, group in groups {
      expect group.starts_with("{index + 1} ")
      expect group.count(line) == Int(found.suspects[index].has(at))
    }
  }
}

// Some end in a figure or a sign, and one is long enough to be wrapped.
const names_in_many_scripts: List<Text> = [
  "Quay",
  "Môle 2",
  "7",
  "码头",
  "רציף",
  "מזח 3",
  "Pier א",
  "(رصيف)",
  "٤٢",
  "ﻣﻴﻨﺎء",
  "ބަނދަރު",
  "ߞߏ",
  "𞤀𞤣",
  "نقطة القياس عند مدخل الميناء القديم قرب المنارة الشرقية الكبيرة",
]

test "arrows and rises stay in order, whichever way the names are written" (seed: u64) {
  var rng = random.new(seed), names = copy names_in_many_scripts
  rng.shuffle(edit names)
  measured = Survey {
    marks: names[..5],
    runs: samples.survey_from("A,B,1 B,C,0 C,D,0 D,A,0 A,E,-1").runs,
  }

  picture = svg(measured, findings.examine(measured, :flat(3)))
  for line in viewer.listed(picture) + viewer.chart(picture).runs.map(run => run.title) {
    expect viewer.keeps_its_order(line)
  }
}

// Normalizing a name, or tidying its spaces, would change most of these.
const name_parts: List<Text> = [
  "Quay",
  "\u{e9}",
  "e\u{301}",
  "q\u{307}\u{323}",
  "\u{fa19}",
  "\u{212b}",
  "\u{1112}\u{1161}\u{11ab}",
  "\u{fb01}",
  "\u{ff21}",
  "\u{200b}",
  " ",
  "  ",
  "\u{a0}",
  "\u{2000}",
  "\u{3000}",
]

test "the sheet and the picture have each name just as it was first spelled" (seed: u64) {
  var rng = random.new(seed)
  [first, second] = List.filled_by(2, at => {
    "M{List.filled_by(rng.below(20), _ => name_parts[rng.below(name_parts.size)]).join("")}{at}"
  }) else panic("there are two")

  measured = survey.parse(
    "from,to,rise_m\n {first}\u{a0},{second} ,1\n{unicode.nfc(second)},{unicode.nfd(first)},0"
  )
  found = findings.examine(measured, :flat(3))
  expect sheet.csv(measured, found).contains(",{first} > {second} > {first}\n")

  picture = svg(measured, found)
  seen = viewer.chart(picture)
  expect seen.names.map(name => name.text) == [first, second]
  expect seen.runs[1].title == "line 3: {second} → {first}, 0.0000 m"

  // The end of a line in the lists stands for one space.
  lists = viewer.listed(picture).join(" ")
  expect lists.contains(" line 3: {second} → {first}, 0.0000 m ")
  expect lists.contains(" {first} → {second} → {first} ")
}

test "the style sheet dots dangling runs, colors suspects and failing loops, and keeps spaces" {
  measured = samples.survey_from("A,B,0")
  picture = svg(measured, findings.examine(measured, :flat(0)))
  (selector, wanted) = each(
    (".run.dangling", "stroke-dasharray: "),
    (".glow", "stroke: #ffc53d"),
    (".loop.failing", "fill: #f8d3c9"),
    (".tag.failing rect", "fill: #b3261e"),
    (".loop", "fill-rule: evenodd"),
    (".name", "text-anchor: middle"),
    ("text", "white-space: pre"),
  )

  (_, some(rule)) = picture.cut_text("  {selector} \{") else panic("there's no such rule")
  expect rule.cut('}').0.contains(wanted)
}
