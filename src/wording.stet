// The findings in words and figures.
import ./findings { Closure, Findings }
import ./loops { Step }
import ./survey { Run, Survey }
import ./tolerance { Tolerance }

// The picture has a true minus sign, since a hyphen is easy to miss in small print. The sheet keeps
// to what a spreadsheet can read.
pub table Notation | plus: Str | minus: Str | arrow: Str {
  picture          | "+"       | "−"        | " → "
  sheet            | ""        | "-"        | " > "
}

// An error in tenths of a millimeter, as in "+4.0 mm".
pub fn signed_millimeters(tenths: i128) -> Text { "{signed(tenths, 1, :picture)} mm" }

// A rise in tenths of a millimeter, as in "+1.2045 m".
pub fn signed_meters(tenths: i128) -> Text { "{signed(tenths, 4, :picture)} m" }

// As in "2.250 km, allowed ±6.0 mm".
pub fn length_and_allowance(closure: Closure) -> Text {
  "{unsigned(closure.length, 3)} km, allowed {either_way(closure.allowance)}"
}

// A whole number of units, written with this many decimals. Zero has no sign.
pub fn signed(value: i128, places: Int, notation: Notation) -> Text {
  sign: Str = if value > 0 { notation.plus } else if value < 0 { notation.minus } else { "" }
  "{sign}{unsigned(value, places)}"
}

// The size of a whole number of units, written with this many decimals.
pub fn unsigned(value: i128, places: Int) -> Text {
  digits = value.abs().text().pad_start(places + 1, '0')
  "{digits[..digits.size - places]}.{digits[digits.size - places..]}"
}

pub fn loop_name(index: Size) -> Text { "L{index + 1}" }

pub fn group_name(index: Size) -> Text { "S{index + 1}" }

// What ends a list of suspects that leaves some out.
pub fn more_suspects(count: Size) -> Text { count.with_noun("more suspect", "more suspects") }

pub fn measurement(survey: Survey, run: Run) -> Text {
  "line {run.line}: {route(survey, [run.from, run.to], :picture)}, {signed_meters(run.rise)}"
}

// A viewer would show the arrow or figure after a right-to-left name on the wrong side of it, and
// an invisible left-to-right mark stops that. The sheet adds nothing to a name.
fn inline_name(name: Str, notation: Notation) -> Text {
  needs_a_mark = notation is :picture and name.chars.any(c => is_right_to_left(c))
  if needs_a_mark { "{name}\u{200e}" } else { name }
}

// The blocks that Unicode keeps for such scripts.
fn is_right_to_left(c: Char) -> Bool {
  Int(c) is 0x590..=0x8ff | 0xfb1d..=0xfdff | 0xfe70..=0xfefc | 0x10800..=0x10fff
    | 0x1e800..=0x1efff
}

// The names of these marks, with an arrow from each to the next.
pub fn route(survey: Survey, marks: [Size], notation: Notation) -> Text {
  marks.map(mark => inline_name(survey.marks[mark], notation)).join(notation.arrow)
}

// The file's lines that make up a loop, each with the sign that it has in the sum.
pub fn signed_lines(survey: Survey, steps: [Step], notation: Notation) -> Text {
  lines = steps.map(step => {
    "{if step.is_forward { notation.plus } else { notation.minus }}{survey.runs[step.run].line}"
  })

  lines.join(" ")
}

pub fn counts(survey: Survey, findings: Findings) -> Text {
  runs = survey.runs.size.with_noun("measurement", "measurements")
  marks = survey.marks.size.with_noun("mark", "marks")
  networks = findings.network_count.with_noun("network", "networks")
  "{runs} − {marks} + {networks} = {findings.closures.size.with_noun("loop", "loops")}"
}

pub fn verdict(findings: Findings) -> Text {
  sentences = [about_loops(findings), about_suspects(findings), about_dangling(findings)]
  sentences.filter_map(sentence => sentence).join(" ")
}

fn about_loops(findings: Findings) -> Text? {
  if findings.closures.is_empty() { return "There are no loops." }
  limit = about_tolerance(findings.tolerance)
  failing = findings.failing_count()
  if failing == 0 { return "Every loop closes within {limit}." }
  all = findings.closures.size.with_noun("loop", "loops")
  "{failing.with_commas()} of {all} {if failing == 1 { "is" } else { "are" }} outside {limit}."
}

fn about_tolerance(tolerance: Tolerance) -> Text {
  match tolerance {
    :flat(most) => either_way(most)
    :per_root_km(rate, none) => "{either_way(rate)} per root km"
    :per_root_km(rate, some(least)) =>
      "{either_way(rate)} per root km (at least {either_way(least)})"
  }
}

fn either_way(tenths: Int) -> Text { "±{unsigned(tenths, 1)} mm" }

fn about_suspects(findings: Findings) -> Text? {
  if findings.failing_count() == 0 { return none }
  count = findings.suspect_count()
  if count == 0 { return "No single measurement explains that." }
  "{count.with_noun("measurement is", "measurements are")} suspect."
}

fn about_dangling(findings: Findings) -> Text? {
  count = findings.dangling_count()
  if count == 0 { return none }
  "Nothing checks {count.with_noun("dangling run", "dangling runs")}."
}
