// Finds places for labels, clear of the lines and of each other.
import math { tau }
import unicode
import vectors { vec2 }
import ./board { Board }
import ./geometry { Arc, Point, Rect, Segment }
import ./grid { Grid }

// A label that has no room at what it describes is joined to it by a line.
pub data Label { area: Rect, points_to: Point? = none }

pub fn Label.leader(self) -> Segment? {
  to = try @points_to
  Segment { from: @area.nearest(to), to }
}

pub type Placer {
  lines: Board,

  // All that a label mustn't cover, and the labels among that.
  taken: Grid<Rect> = grid.new(cell_size),
  written: Grid<Rect> = grid.new(cell_size),
  leaders: Grid<Segment> = grid.new(cell_size),
}

const cell_size = 128.0

// A leader through a label is worse than any distance, or any number of lines behind it.
const strike_cost = 1000.0

pub fn Placer.new(arcs: [Arc]) -> Placer {
  var lines = Board.new()
  for arc in arcs { lines.add(arc) }
  Placer { lines }
}

// A generous guess at the width of 12-pixel text, since the viewer chooses the font.
pub fn text_width(text: Str) -> F64 {
  var width = 0.0
  for c in text.chars {
    width += match c {
      ' ' | '.' | ',' | ':' | 'f' | 'i' | 'j' | 'l' | 'r' | 't' => 4.0
      'm' | 'w' | 'M' | 'W' | '→' | '@' => 12.0
      'A'..='Z' => 9.0
      ' '..='~' => 7.0
      else => 8.0 * F64(unicode.char_width(c))
    }
  }

  width
}

pub fn Placer.reserve(edit self, area: Rect) { @taken.add(area, area) }

fn Placer.place(edit self, label: Label) -> Label {
  @reserve(label.area)
  @written.add(label.area, label.area)
  if label.leader() is some(leader) { @leaders.add(leader, area_near(leader)) }
  label
}

fn area_near(leader: Segment) -> Rect { Rect.around([leader.from, leader.to]).grown(2.0) }

// Puts a label next to a point, on whichever side is clearest.
pub fn Placer.beside(edit self, point: Point, size: Point) -> Label {
  @place_around(point, size, [9.0, 16.0, 34.0, 58.0])
}

// Puts a label on a point, or a few pixels from it, if there's room without crossing a line.
pub fn Placer.on(edit self, point: Point, size: Point) -> Label? {
  margin = 0.4 * size.y
  if @lines.clearance(point) < margin { return none }
  center = try ([point] + around(point, margin / 2.0) + around(point, margin)).first_where(each => {
    area = Rect.centered(each, size)
    not @covers_a_label(area) and not @is_struck(area) and @lines.clearance(each) >= margin
  })

  @place(Label { area: Rect.centered(center, size) })
}

fn around(point: Point, radius: F64) -> List<Point> {
  List.filled_by(8, step => point + geometry.direction(F64(step) * tau / 8.0).scale(radius))
}

// Puts a round label on an arc, if there's room anywhere along it.
pub fn Placer.along(edit self, arc: Arc, radius: F64) -> Label? {
  usual = [0.36, 0.28, 0.44, 0.2, 0.52, 0.82].map(fraction => arc.at(fraction))
  spot = usual.first_where(each => @fits_a_disk(each, radius))
    else try arc.points(2.0).first_where(each => @fits_a_disk(each, radius))
  @place(Label { area: Rect.around_disk(spot, radius) })
}

fn Placer.fits_a_disk(self, center: Point, radius: F64) -> Bool {
  square = Rect.around_disk(center, radius)
  not @taken.any_in(square, other => geometry.distance(other.nearest(center), center) < radius)
}

// Puts a label some way from a point, with a line to it.
pub fn Placer.away_from(edit self, point: Point, size: Point) -> Label {
  @place_around(point, size, [20.0, 34.0, 50.0, 75.0, 110.0])
}

// The spot inside an outline that's farthest from any line, and if possible isn't hidden or
// under a label.
pub fn Placer.roomiest_spot(self, outline: [Point], is_hidden: fn(Point) -> Bool) -> Point {
  var best = @roomiest_of(spots_across(outline), outline, is_hidden)
  if best.fit is :hidden or best.is_under_a_label {
    best = @roomiest_of([best.spot] + spots_along(outline), outline, is_hidden)
  }

  for stride in [16.0, 8.0, 8.0, 4.0] {
    best = @roomiest_of([best.spot] + around(best.spot, stride), outline, is_hidden)
  }

  best.spot
}

// From worst to best. An outline cuts corners, so a spot at a line may be on either side of it.
type Fit = outside | at_a_line | hidden | showing

data Choice { spot: Point, fit: Fit, room: F64, is_under_a_label: Bool = false }

fn Placer.roomiest_of(
  self,
  spots: [Point],
  outline: [Point],
  is_hidden: fn(Point) -> Bool,
) -> Choice {
  choices = spots.map(spot => {
    if not geometry.encloses(outline, spot) { return Choice { spot, fit: :outside, room: 0.0 } }
    clearance = @lines.clearance(spot)
    room = if clearance < board.reach {
      clearance
    } else {
      geometry.distance_to_outline(outline, spot)
    }

    fit = if room < 3.0 {
      Fit.at_a_line
    } else if is_hidden(spot) {
      Fit.hidden
    } else {
      Fit.showing
    }

    Choice { spot, fit, room, is_under_a_label: has_overlap(@written, Rect.around_disk(spot, 4.0)) }
  })

  choices.max_by(choice => (Int(choice.fit), not choice.is_under_a_label, choice.room))
    else panic("there are spots")
}

// Spots a little to each side of an outline, to find a small part of a loop that's left showing.
fn spots_along(outline: [Point]) -> List<Point> {
  var spots = List<Point>()
  for at, from in outline {
    to = outline[(at + 1) % outline.size]
    across = (to - from).normalize_or_zero().perpendicular().scale(8.0)
    count = (geometry.distance(from, to) / 8.0).ceil().to_int_clamped()
    for piece in 0..count {
      spot = from.mix(to, F64(piece) / F64(count))
      spots.extend([spot + across, spot - across])
    }
  }

  spots
}

// A grid would miss a thin loop, so these are spread along lines between its corners.
fn spots_across(outline: [Point]) -> List<Point> {
  count = min(outline.size, 14)
  corners = List.filled_by(count, at => outline[at * outline.size / count])
  var spots = List<Point>()
  for at, corner in corners {
    for other in corners[..at] {
      spots.extend([0.5, 0.3, 0.7].map(part => corner.mix(other, part)))
    }
  }

  spots
}

// If each of the usual places would put a leader through a label, this looks more closely and
// farther.
fn Placer.place_around(edit self, point: Point, size: Point, gaps: [F64]) -> Label {
  usual = @cheapest_around(point, size, gaps, 16)
  if usual is some(label) and @strikes(label) == 0 { return @place(label) }
  wider = @cheapest_around(point, size, gaps + [90.0, 130.0, 170.0, 220.0], 48)
  @place(wider else Label { area: @free_area_around(point, size), points_to: point })
}

fn Placer.cheapest_around(
  self,
  point: Point,
  size: Point,
  gaps: [F64],
  directions: Size,
) -> Label? {
  var best: Label? = none, least = F64.infinity()
  for gap in gaps {
    needs_line = gap > 18.0
    for step in 0..directions {
      toward = geometry.direction(F64(step) * tau / F64(directions))
      reach = (toward.scale(1.5)).map(part => part.clamp(-1.0, 1.0)).times(size.scale(0.5))
      area = Rect.centered(point + toward.scale(gap) + reach, size)
      var cost = gap / 8.0 + if needs_line { 3.0 } else { 0.0 }
      if cost >= least or @covers_a_label(area) { continue }

      // With no line, a label is read as the nearest mark's, and its text may not fill its area.
      doubt = min(gap + 4.0 + size.x / 10.0, board.reach)
      if not needs_line and @lines.has_other_mark_near(area, doubt, point) { continue }
      label = Label { area, points_to: if needs_line { point } else { none } }
      cost += strike_cost * F64(@strikes(label))
      if cost >= least { continue }
      cost += @closeness_to_lines(area)
      if cost < least { (best, least) = (label, cost) }
    }
  }

  best
}

// Searches wider and wider rings, and there's always room outside the chart.
fn Placer.free_area_around(self, point: Point, size: Point) -> Rect {
  var count = 16
  loop {
    radius = F64(count) * size.y / tau
    for step in 0..count {
      area =
        Rect.centered(point + geometry.direction(F64(step) * tau / F64(count)).scale(radius), size)
      if not @covers_a_label(area) { return area }
    }

    count += 6
  }
}

fn Placer.covers_a_label(self, area: Rect) -> Bool { has_overlap(@taken, area) }

fn has_overlap(areas: Grid<Rect>, area: Rect) -> Bool {
  areas.any_in(area, other => other.overlaps(area))
}

// One if a leader would go through this label, and one if its own would go through another.
fn Placer.strikes(self, label: Label) -> Int {
  Int(@is_struck(label.area)) + Int(label.leader() is some(leader) and @strikes_a_label(leader))
}

fn Placer.is_struck(self, area: Rect) -> Bool {
  @leaders.any_in(area, leader => area.grown(1.0).is_struck_by(leader))
}

fn Placer.strikes_a_label(self, leader: Segment) -> Bool {
  @written.any_in(area_near(leader), area => area.grown(1.0).is_struck_by(leader))
}

// High for each place where a line goes through the area, and a little for lines that pass near.
fn Placer.closeness_to_lines(self, area: Rect) -> F64 {
  size = area.size()
  count = (size.x / 10.0).ceil().to_int_clamped(1)
  var cost = 0.0
  for at in 0..count {
    clearance = @lines.clearance(area.low + size.times(vec2((F64(at) + 0.5) / F64(count), 0.5)))
    if clearance < size.y / 2.0 + 1.0 { cost += 3.0 }
    cost += (1.0 - clearance / board.reach) / F64(count)
  }

  cost
}
