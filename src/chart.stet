// Draws the network itself as SVG elements.
import markup
import vectors { vec2 }
import ./findings { Findings }
import ./geometry { Arc, Point, Rect }
import ./layout { Layout }
import ./loops { Step }
import ./survey { Survey }
import ./wording

pub data Chart { elements: List<Html>, bounds: Rect }

pub fn draw(survey: Survey, findings: Findings) -> Chart {
  placed = layout.arrange(survey, findings)
  suspects = Set.of(findings.suspects.flat_map(group => group))
  var elements = List<Html>()
  for closure in findings.closures {
    class = if closure.passes { "loop" } else { "loop failing" }
    elements.push("<path class='{class}' d='{loop_path(placed, closure.steps)}'/>")
  }

  for run in suspects { elements.push(glow(placed.arcs[run])) }
  for index, run in survey.runs {
    status = if suspects.has(index) {
      Status.suspect
    } else if findings.is_dangling(index) {
      Status.dangling
    } else {
      Status.checked
    }

    tooltip = wording.measurement(survey, run)
    elements.push("<g><title>{tooltip}</title>{run_line(placed.arcs[index], status)}</g>")
  }

  for point in placed.marks {
    elements.push("<circle class='mark' cx='{px(point.x)}' cy='{px(point.y)}' r='6'/>")
  }

  Chart { elements, bounds: Rect.around(placed.arcs.flat_map(arc => arc.points(20.0))).grown(10.0) }
}

pub type Status = checked | dangling | suspect

// A run's line, with an arrowhead for the direction in which it was measured.
pub fn run_line(arc: Arc, status: Status) -> Html {
  along = geometry.direction(arc.heading(0.6))
  corners = [vec2(5.0, 0.0), vec2(-5.0, 4.0), vec2(-5.0, -4.0)]
  arrow = corners.map(corner => xy(arc.at(0.6) + corner.rotate(along))).join("L")
  "<path class='run {status.name}' d='{arc_path(arc)}'/><path class='arrow {status.name}' d='M{arrow}Z'/>"
}

// The highlight that goes under a suspect's line.
pub fn glow(arc: Arc) -> Html { "<path class='glow' d='{arc_path(arc)}'/>" }

pub fn px(value: F64) -> Text { value.to_fixed(1) }

fn xy(point: Point) -> Text { "{px(point.x)} {px(point.y)}" }

fn arc_path(arc: Arc) -> Text { "M{xy(arc.from)}{arc_command(arc)}" }

fn loop_path(placed: Layout, steps: [Step]) -> Text {
  arcs = placed.arcs_along(steps)
  "M{xy(arcs[0].from)}{arcs.map(arc => arc_command(arc)).join("")}Z"
}

// SVG finds an arc's center from its rounded ends and radius, which is only accurate for a small
// part of a circle. So a sharp bend is written as two halves.
fn arc_command(arc: Arc) -> Text {
  if arc.is_straight() { return "L{xy(arc.to)}" }
  if arc.bend.abs() > 1.0 {
    return arc_command(arc.part(0.0, 0.5)) + arc_command(arc.part(0.5, 1.0))
  }

  radius = px(arc.length() / (2.0 * arc.bend.abs()))
  "A{radius} {radius} 0 0 {if arc.bend < 0.0 { 1 } else { 0 }} {xy(arc.to)}"
}
