// The writing on the chart: each loop's error, each mark's name and each suspect's group.
import markup
import vectors { vec2 }
import ./chart
import ./drawing { Drawing, px }
import ./findings { Closure, Findings }
import ./geometry { Point, Rect, Segment }
import ./labels { Label, Placer }
import ./layout { Layout }
import ./sizes { badge_radius, badge_reach, dot_radius }
import ./survey { Survey }
import ./wording

// The dot at the end of a leader, and the room that other labels leave around its center.
const tip_radius = 2.0
const tip_reach = tip_radius + 1.0

pub fn draw(edit writing: Drawing, survey: Survey, findings: Findings, placed: Layout) {
  var placer = Placer.new(placed.arcs)
  for point in placed.marks { placer.reserve(Rect.around_disk(point, dot_radius)) }
  for arc in placed.arcs { placer.reserve(Rect.around(chart.arrowhead(arc))) }
  draw_badges(edit writing, edit placer, findings, placed)

  // Labels that fit inside their loops go first, so that no other label takes their place.
  var cramped = List<(Size, Point)>()
  shades = shades_of(findings, placed)
  for index, closure in findings.closures {
    spot = loop_spot(placer, shades[index], shades)
    if placer.on(spot, tag_size(closure)) is some(label) {
      writing.add(tag(index, closure, label), label.area)
    } else {
      cramped.push((index, spot))
      placer.reserve(Rect.around_disk(spot, tip_reach))
    }
  }

  for mark, name in survey.marks {
    label = placer.beside(placed.marks[mark], vec2(labels.text_width(name) + 2.0, 14.0))
    writing.add(mark_name(name, label), label.area)
  }

  for (index, spot) in cramped {
    closure = findings.closures[index]
    label = placer.away_from(spot, tag_size(closure))
    writing.add(tag(index, closure, label), label.area)
  }
}

// Badges that fit on their runs go first, so that no other badge takes their place.
fn draw_badges(edit writing: Drawing, edit placer: Placer, findings: Findings, placed: Layout) {
  var cramped = List<(Size, Point)>()
  for at, group in findings.suspects {
    for run in group {
      if placer.along(placed.arcs[run], badge_reach) is some(label) {
        writing.add(badge(at, label.area.center()), label.area)
      } else {
        cramped.push((at, placed.arcs[run].at(0.36)))
      }
    }
  }

  for (_, spot) in cramped { placer.reserve(Rect.around_disk(spot, tip_reach)) }
  for (at, spot) in cramped {
    label = placer.away_from(spot, vec2(2.0 * badge_reach, 2.0 * badge_reach))
    writing.add("{leader(label)}{badge(at, label.area.center())}", label.area)
  }
}

// A loop as it's shaded. Those with a higher `layer` are shaded over it.
data Shade { outline: List<Point>, bounds: Rect, layer: Size }

fn shades_of(findings: Findings, placed: Layout) -> List<Shade> {
  outlines = findings.closures.map(closure => geometry.outline(placed.arcs_along(closure.steps)))
  var shades = outlines.map(outline => Shade { outline, bounds: Rect.around(outline), layer: 0 })
  for layer, index in chart.shading_order(outlines) { shades[index].layer = layer }
  shades
}

// A spot that's inside a loop, and not inside a loop that's shaded over it.
fn loop_spot(placer: Placer, own: Shade, shades: [Shade]) -> Point {
  var above = List<Size>()
  for index, other in shades {
    if other.layer > own.layer and other.bounds.overlaps(own.bounds) { above.push(index) }
  }

  above.sort_by(index => shades[index].layer)
  placer.roomiest_spot(own.outline, spot => {
    above.any(
      index => shades[index].bounds.has(spot) and geometry.encloses(shades[index].outline, spot)
    )
  })
}

fn tag_size(closure: Closure) -> Point {
  vec2(labels.text_width(wording.signed_millimeters(closure.error)) + 6.0, 30.0)
}

fn tag(index: Size, closure: Closure, label: Label) -> Html {
  class = if closure.passes { "tag" } else { "tag failing" }
  (low, size, x) = (label.area.low, label.area.size(), px(label.area.center().x))
  """
    <g class='{class}'>{leader(label)}
    <rect x='{px(low.x)}' y='{px(low.y)}' width='{px(size.x)}' height='{px(size.y)}' rx='6'/>
    <text class='id' x='{x}' y='{px(low.y + 11.5)}'>{wording.loop_name(index)}</text>
    <text x='{x}' y='{px(low.y + 24.5)}'>{wording.signed_millimeters(closure.error)}</text></g>
    """
}

fn mark_name(name: Str, label: Label) -> Html {
  center = label.area.center()
  "{leader(label)}<text class='name' x='{px(center.x)}' y='{px(center.y + 4.0)}'>{name}</text>"
}

fn leader(label: Label) -> Html {
  Segment { from, to } = label.leader() else return ""
  """
    <path class='leader' d='M{px(from.x)} {px(from.y)}L{px(to.x)} {px(to.y)}'/>
    <circle class='tip' cx='{px(to.x)}' cy='{px(to.y)}' r='{tip_radius}'/>
    """
}

// The name of a group of suspects, in a disk.
pub fn badge(group: Size, center: Point) -> Html {
  """
    <g class='badge'><circle cx='{px(center.x)}' cy='{px(center.y)}' r='{badge_radius}'/>
    <text x='{px(center.x)}' y='{px(center.y + 3.5)}'>{wording.group_name(group)}</text></g>
    """
}
