// Shapes in the picture's plane, in pixels. As in SVG, y grows downward.
import vectors { Vec2, vec2 }

pub type Point = Vec2<F64>

pub fn direction(angle: F64) -> Point { vec2(angle.cos(), angle.sin()) }

pub fn angle_of(vector: Point) -> F64 { vector.y.atan2(vector.x) }

pub fn distance(a: Point, b: Point) -> F64 { (b - a).length() }

// Part of a circle. `bend` is the angle from the chord to the arc at its start, between -pi and pi,
// so 0 is a straight line.
pub data Arc { from: Point, to: Point, bend: F64 }

pub fn Arc.is_straight(self) -> Bool { @bend.abs() < 0.001 }

// The point at this fraction of the way along.
pub fn Arc.at(self, fraction: F64) -> Point {
  if @is_straight() { return @from.mix(@to, fraction) }
  chord = (@to - @from).rotate(direction(@bend * (1.0 - fraction)))
  @from + chord.scale((@bend * fraction).sin() / @bend.sin())
}

// The angle in which the arc is heading at this fraction of the way along.
pub fn Arc.heading(self, fraction: F64) -> F64 {
  angle_of(@to - @from) + @bend * (1.0 - 2.0 * fraction)
}

pub fn Arc.length(self) -> F64 {
  distance(@from, @to) * if @is_straight() { 1.0 } else { @bend / @bend.sin() }
}

// The part between two fractions of the way along.
pub fn Arc.part(self, start: F64, end: F64) -> Arc {
  Arc { from: @at(start), to: @at(end), bend: @bend * (end - start) }
}

pub fn Arc.reversed(self) -> Arc { Arc { from: @to, to: @from, bend: -@bend } }

// Points along the arc, from end to end, no more than `spacing` apart.
pub fn Arc.points(self, spacing: F64) -> List<Point> {
  pieces = (@length() / spacing).ceil().to_int_clamped(2)
  List.filled_by(pieces + 1, at => @at(F64(at) / F64(pieces)))
}

pub fn Arc.distance_to(self, point: Point) -> F64 {
  if @is_straight() { return Segment { from: @from, to: @to }.distance_to(point) }
  across = (@to - @from).perpendicular().scale(0.5 * @bend.sign())
  center = @from.mix(@to, 0.5) - across.scale(1.0 / @bend.abs().tan())
  (outward, radius) = (point - center, distance(center, @from))

  // The arc is the part of its circle that's on one side of its chord.
  nearest = center + outward.normalize_or_zero().scale(radius)
  if (nearest - @from).dot(across) > 0.0 { return (outward.length() - radius).abs() }
  min(distance(@from, point), distance(@to, point))
}

pub data Segment { from: Point, to: Point }

pub fn Segment.distance_to(self, point: Point) -> F64 {
  along = @to - @from
  if along.length_squared() == 0.0 { return distance(@from, point) }
  fraction = ((point - @from).dot(along) / along.length_squared()).clamp(0.0, 1.0)
  distance(@from.mix(@to, fraction), point)
}

// A point on the line counts as on one side of it, so a path that crosses at a joint crosses once.
fn Segment.separates(self, other: Segment) -> Bool {
  along = @to - @from
  (along.cross(other.from - @from) > 0.0) != (along.cross(other.to - @from) > 0.0)
}

pub fn Segment.crosses(self, other: Segment) -> Bool { @separates(other) and other.separates(self) }

pub data Rect { low: Point, high: Point }

pub fn Rect.around(points: [Point]) -> Rect {
  require not points.is_empty()

  var rect = Rect { low: points[0], high: points[0] }
  for point in points {
    rect = Rect { low: rect.low.min(point), high: rect.high.max(point) }
  }

  rect
}

pub fn Rect.centered(center: Point, size: Point) -> Rect {
  Rect { low: center - size.scale(0.5), high: center + size.scale(0.5) }
}

// The square that just holds a disk.
pub fn Rect.around_disk(center: Point, radius: F64) -> Rect {
  Rect { low: center, high: center }.grown(radius)
}

pub fn Rect.center(self) -> Point { @low.mix(@high, 0.5) }

pub fn Rect.has(self, point: Point) -> Bool {
  @low.x <= point.x <= @high.x and @low.y <= point.y <= @high.y
}

pub fn Rect.nearest(self, point: Point) -> Point { point.max(@low).min(@high) }

pub fn Rect.overlaps(self, other: Rect) -> Bool {
  @low.x < other.high.x
    and other.low.x < @high.x
    and @low.y < other.high.y
    and other.low.y < @high.y
}

// Whether any of the segment is inside.
pub fn Rect.is_struck_by(self, segment: Segment) -> Bool {
  rising = Segment { from: vec2(@low.x, @high.y), to: vec2(@high.x, @low.y) }
  @has(segment.from)
    or @has(segment.to)
    or segment.crosses(rising)
    or segment.crosses(Segment { from: @low, to: @high })
}

pub fn Rect.size(self) -> Point { @high - @low }

pub fn Rect.grown(self, margin: F64) -> Rect {
  Rect { low: @low - vec2(margin, margin), high: @high + vec2(margin, margin) }
}

// A polygon that follows these arcs closely enough to tell its inside from its outside.
pub fn outline(arcs: [Arc]) -> List<Point> {
  arcs.flat_map(arc => arc.points(arc.length() / (1.0 + 8.0 * arc.bend.abs())))
}

// A polygon's area, which is positive if it runs clockwise on the page.
pub fn signed_area(corners: [Point]) -> F64 {
  var twice = 0.0
  for at, corner in corners { twice += corner.cross(corners[(at + 1) % corners.size]) }
  twice / 2.0
}

pub fn distance_to_outline(corners: [Point], point: Point) -> F64 {
  var nearest = F64.infinity()
  for at, from in corners {
    nearest =
      min(nearest, Segment { from, to: corners[(at + 1) % corners.size] }.distance_to(point))
  }

  nearest
}

pub fn encloses(corners: [Point], point: Point) -> Bool {
  var is_inside = false
  for at, corner in corners {
    next = corners[(at + 1) % corners.size]
    if (corner.y > point.y) == (next.y > point.y) { continue }
    crossing = corner.mix(next, (point.y - corner.y) / (next.y - corner.y))
    if crossing.x > point.x { is_inside = not is_inside }
  }

  is_inside
}
