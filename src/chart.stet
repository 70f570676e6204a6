// Draws the network itself as SVG elements.
import markup
import vectors { vec2 }
import ./drawing { Drawing, px, xy }
import ./findings { Findings }
import ./geometry { Arc, Point, Rect }
import ./layout { Layout }
import ./sizes
import ./survey { Survey }
import ./wording

pub fn draw(survey: Survey, findings: Findings, placed: Layout) -> Drawing {
  var chart = Drawing.new()
  shade_loops(edit chart, findings, placed)
  suspects = Set.of(findings.suspects.flat_map(group => group))
  for run in suspects { chart.add(glow(placed.arcs[run]), area_of(placed.arcs[run])) }
  for index, run in survey.runs {
    status = if suspects.has(index) {
      Status.suspect
    } else if findings.is_dangling(index) {
      Status.dangling
    } else {
      Status.checked
    }

    arc = placed.arcs[index]
    tooltip = wording.measurement(survey, run)
    chart.add("<g><title>{tooltip}</title>{run_line(arc, status)}</g>", area_of(arc))
  }

  for point in placed.marks {
    dot: Html =
      "<circle class='mark' cx='{px(point.x)}' cy='{px(point.y)}' r='{sizes.dot_radius}'/>"
    chart.add(dot, Rect.around_disk(point, sizes.dot_reach))
  }

  chart
}

fn shade_loops(edit chart: Drawing, findings: Findings, placed: Layout) {
  arcs = findings.closures.map(closure => placed.arcs_along(closure.steps))
  outlines = arcs.map(around => geometry.outline(around))
  for index in shading_order(outlines) {
    chart.add(shading(arcs[index], findings.closures[index].passes), Rect.around(outlines[index]))
  }
}

// The widest go underneath, so that a loop inside another keeps its own color.
pub fn shading_order(outlines: [List<Point>]) -> List<Size> {
  areas = outlines.map(outline => geometry.signed_area(outline).abs())
  List.filled_by(outlines.size, index => Size(index)).sorted_by(index => -areas[index])
}

pub fn shading(arcs: [Arc], passes: Bool) -> Html {
  path = "M{xy(arcs[0].from)}{arcs.map(arc => arc_command(arc)).join("")}Z"
  "<path class='{if passes { "loop" } else { "loop failing" }}' d='{path}'/>"
}

fn area_of(arc: Arc) -> Rect { Rect.around(arc.points(20.0)).grown(sizes.highlight_reach) }

pub type Status = checked | dangling | suspect

// A run's line, with an arrowhead for the direction in which it was measured.
pub fn run_line(arc: Arc, status: Status) -> Html {
  arrow = arrowhead(arc).map(corner => xy(corner)).join("L")
  "<path class='run {status.name}' d='{arc_path(arc)}'/><path class='arrow {status.name}' d='M{arrow}Z'/>"
}

pub fn arrowhead(arc: Arc) -> List<Point> {
  along = geometry.direction(arc.heading(0.66))
  corners = [vec2(5.0, 0.0), vec2(-5.0, 4.0), vec2(-5.0, -4.0)]
  corners.map(corner => arc.at(0.66) + corner.rotate(along))
}

// The highlight that goes under a suspect's line.
pub fn glow(arc: Arc) -> Html { "<path class='glow' d='{arc_path(arc)}'/>" }

fn arc_path(arc: Arc) -> Text { "M{xy(arc.from)}{arc_command(arc)}" }

// SVG finds an arc's center from its rounded ends and radius, which is only accurate for a small
// part of a circle. So a sharp bend is written as two halves.
fn arc_command(arc: Arc) -> Text {
  if arc.is_straight() { return "L{xy(arc.to)}" }
  if arc.bend.abs() > 1.0 {
    return arc_command(arc.part(0.0, 0.5)) + arc_command(arc.part(0.5, 1.0))
  }

  radius = px(arc.length() / (2.0 * arc.bend.abs()))
  "A{radius} {radius} 0 0 {if arc.bend < 0.0 { 1 } else { 0 }} {xy(arc.to)}"
}
