// The text around the chart: the verdict and key above it, and the lists beside it.
import markup
import vectors { vec2 }
import ./annotations
import ./chart
import ./drawing { Drawing, px }
import ./findings { Findings }
import ./geometry { Arc, Point, Rect }
import ./labels
import ./loops
import ./shortlist { Limit }
import ./sizes { badge_reach }
import ./survey { Survey }
import ./wording

const list_width = 400.0
const line_height = 16.0

// `scale` is the size of the type, next to the chart's.
table Style | scale: F64 {
  title     | 2.0
  verdict   | 1.3
  section   | 1.3
  strong    | 1.1
  alarm     | 1.1
  plain     | 1.0
  faint     | 1.0
}

pub fn heading(survey: Survey, findings: Findings) -> Drawing {
  var page = Drawing.new()
  write(edit page, vec2(0.0, 0.0), :title, "Harbor benchmark loops")
  write(edit page, vec2(0.0, 38.0), :verdict, wording.verdict(findings))
  write(edit page, vec2(0.0, 62.0), :faint, wording.counts(survey, findings))

  var x = 0.0
  for entry in KeyEntry.all {
    line = Arc { from: vec2(x, 100.0), to: vec2(x + 34.0, 100.0), bend: 0.0 }
    page.add(sample(entry, line), Rect.around([line.from, line.to]))
    write(edit page, vec2(x + 46.0, 92.0), :plain, entry.meaning)
    x += 60.0 + labels.text_width(entry.meaning)
  }

  page
}

table KeyEntry | meaning: Str {
  passing      | "within tolerance"
  failing      | "out of tolerance"
  run          | "run, as measured"
  suspect      | "suspect"
  dangling     | "dangling: nothing checks it"
}

fn sample(entry: KeyEntry, line: Arc) -> Html {
  lens = [Arc { ..line, bend: 1.0 }, Arc { ..line, bend: -1.0 }.reversed()]
  match entry {
    :passing => chart.shading(lens, true)
    :failing => chart.shading(lens, false)
    :run => chart.run_line(line, :checked)
    :suspect => "{chart.glow(line)}{chart.run_line(line, :suspect)}"
    :dangling => chart.run_line(line, :dangling)
  }
}

// The lists go on in a new column once they're taller than `height`.
pub fn lists(
  survey: Survey,
  findings: Findings,
  height: F64,
  max_suspects: Limit? = none,
) -> Drawing {
  var column = Column { page: Drawing.new(), height }
  if not findings.suspects.is_empty() {
    column.section(
      "Suspects",
      "Removing any one of these alone brings the remaining loops within tolerance.",
    )
    listed = shortlist.of(findings, max_suspects)
    for at, group in listed.groups { column.suspects(survey, at, group) }
    if listed.left_out > 0 {
      column.paragraph(0.0, :strong, wording.more_suspects(listed.left_out))
    }
  }

  if not findings.closures.is_empty() {
    column.section(
      "Loops",
      "Each error is the sum of the lines shown. A minus marks a run walked backward.",
    )
    for index in 0..findings.closures.size { column.closure(survey, findings, index) }
  }

  if findings.dangling_count() > 0 {
    column.section("Dangling runs", "These are on no loop, so a mistake in one wouldn't show.")
    for index, run in survey.runs {
      if findings.is_dangling(index) {
        column.begin_entry()
        column.paragraph(0.0, :plain, wording.measurement(survey, run))
      }
    }
  }

  column.page
}

// Text that's written from the top down.
data Column { page: Drawing, height: F64, x: F64 = 0.0, y: F64 = 0.0 }

const indent = 40.0

// A column only ends between entries, so that a group of suspects is never split. `room` is what
// has to fit first.
fn Column.begin_entry(edit self, room: F64 = 0.0) {
  if @y + room > @height { (@x, @y) = (@page.bounds().high.x + 30.0, 0.0) }
}

fn Column.section(edit self, title: Str, note: Str) {
  if @y > 0.0 {
    @y += 20.0
    @begin_entry(room: 5.0 * line_height)
  }

  @paragraph(0.0, :section, title)
  @paragraph(0.0, :faint, note)
  @y += 8.0
}

fn Column.suspects(edit self, survey: Survey, at: Size, group: [Size]) {
  @begin_entry()
  center = vec2(@x + badge_reach, @y + 8.0)
  @page.add(annotations.badge(at, center), Rect.around_disk(center, badge_reach))
  if group.size > 1 {
    @paragraph(indent, :strong, "The loops can't tell these {group.size} apart:")
  }

  for run in group {
    @paragraph(indent, :plain, wording.measurement(survey, survey.runs[run]))
  }

  @y += 10.0
}

fn Column.closure(edit self, survey: Survey, findings: Findings, index: Size) {
  closure = findings.closures[index]
  @begin_entry()
  error = wording.signed_millimeters(closure.error)
  style = if closure.passes { Style.strong } else { Style.alarm }
  name = wording.loop_name(index)
  write(edit @page, vec2(@x, @y), style, name)
  left = max(indent, 6.0 + width_of(name, style))
  @paragraph(left, style, if closure.passes { error } else { "{error}, out of tolerance" })
  if findings.tolerance.needs_lengths() {
    @paragraph(left, :plain, wording.length_and_allowance(closure))
  }

  marks = loops.marks_along(closure.steps, survey.runs)
  @paragraph(left, :plain, wording.route(survey, marks, :picture))
  @paragraph(left, :faint, "lines {wording.signed_lines(survey, closure.steps, :picture)}")
  @y += 8.0
}

fn Column.paragraph(edit self, left: F64, style: Style, text: Str) {
  for line in wrapped(text, style, list_width - left) {
    write(edit @page, vec2(@x + left, @y), style, line)
    @y += line_height * style.scale
  }
}

// Each break takes the place of one plain space. unicode/wrapping would also tidy the other spaces,
// and so respell a name.
fn wrapped(text: Str, style: Style, max_width: F64) -> List<Text> {
  var lines = List<Text>(), room = 0.0
  for word in text.split(' ') {
    room -= width_of(" {word}", style)
    if room >= 0.0 {
      lines[lines.size - 1].add(" {word}")
    } else {
      lines.push(word)
      room = max_width - width_of(word, style)
    }
  }

  lines
}

fn width_of(text: Str, style: Style) -> F64 { labels.text_width(text) * style.scale }

fn write(edit page: Drawing, corner: Point, style: Style, text: Str) {
  baseline = corner.y + 12.0 * style.scale
  size = vec2(width_of(text, style), line_height * style.scale)
  element: Html = "<text class='{style.name}' x='{px(corner.x)}' y='{px(baseline)}'>{text}</text>"
  page.add(element, Rect { low: corner, high: corner + size })
}
