// Sets a survey's separate networks out on the page: each is rotated to lie flat, and they go in
// rows.
import math { pi }
import vectors { vec2 }
import ./geometry { Point, Rect }
import ./growth { Network }
import ./layout { Layout }

// The room around each network for its labels.
const network_margin = 50.0

pub fn pack(edit layout: Layout, networks: [Network]) {
  var areas = List<Rect>()
  for network in networks {
    points = network.marks.map(mark => layout.marks[mark])
      + geometry.outline(network.runs.map(run => layout.arcs[run]))
    rotation = flattest_rotation(points)
    layout.move(network, point => point.rotate(rotation))
    areas.push(Rect.around(points.map(point => point.rotate(rotation))).grown(network_margin))
  }

  var total_area = 0.0
  for area in areas { total_area += area.size().x * area.size().y }
  row_width = max(1.4 * total_area.sqrt(), 900.0)
  var corner = Point.zero(), bottom = 0.0
  for at, network in networks {
    size = areas[at].size()
    if corner.x > 0.0 and corner.x + size.x > row_width { corner = vec2(0.0, bottom) }
    layout.move(network, point => point - areas[at].low + corner)
    corner.x += size.x
    bottom = max(bottom, corner.y + size.y)
  }
}

fn flattest_rotation(points: [Point]) -> Point {
  rotations = List.filled_by(24, step => geometry.direction(F64(step) * pi / 24.0))
  best = rotations.min_by(rotation => {
    size = Rect.around(points.map(point => point.rotate(rotation))).size()
    size.x + 2.0 * size.y
  })

  best else panic("there are rotations")
}
