// Remembers the lines that are drawn so far, to say how much room there is at any spot.
import ./geometry { Arc, Point, Rect, Segment }
import ./grid { Grid }

// How far `clearance` can see.
pub const reach = 56.0

// Arcs are kept as straight pieces that are no longer than this.
pub const piece_length = 20.0

const cell_size = 32.0

// Each square cell lists the pieces and the arcs' ends that come within reach of it, so a query
// reads just one.
pub type Board {
  pieces: Grid<Segment> = grid.new(cell_size),
  ends: Grid<Point> = grid.new(cell_size),
}

pub fn Board.new() -> Board { Board {} }

pub fn Board.add(edit self, arc: Arc) {
  for end in [arc.from, arc.to] { @ends.add_once(end, Rect.around_disk(end, reach)) }
  points = arc.points(piece_length)
  for at in 1..points.size {
    piece = Segment { from: points[at - 1], to: points[at] }
    @pieces.add(piece, Rect.around([piece.from, piece.to]).grown(reach))
  }
}

// The distance to the nearest line, or `reach` if there's none so near.
pub fn Board.clearance(self, point: Point) -> F64 {
  var nearest = reach
  for piece in @pieces.at(point) { nearest = min(nearest, piece.distance_to(point)) }
  nearest
}

// Whether an arc ends within this distance, which has to be no more than `reach`.
pub fn Board.has_mark_near(self, point: Point, within: F64) -> Bool {
  @ends.at(point).any(end => geometry.distance(end, point) < within)
}

// Whether an arc ends within this distance of an area, anywhere but at `own`. The same limit holds.
pub fn Board.has_other_mark_near(self, area: Rect, within: F64, own: Point) -> Bool {
  surroundings = area.grown(within)
  @ends.any_in(area, end => end != own and surroundings.has(end))
}

// How many lines a segment crosses. It has to be no longer than `reach`.
pub fn Board.crossings(self, segment: Segment) -> Size {
  @pieces.at(segment.from).count(piece => piece.crosses(segment))
}
