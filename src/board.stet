// Remembers the lines that are drawn so far, to say how much room there is at any spot.
import ./geometry { Arc, Cell, Point, Rect, Segment, cell_of }

// How far `clearance` can see.
pub const reach = 56.0

// Arcs are kept as straight pieces that are no longer than this.
pub const piece_length = 20.0

const cell_size = 32.0

// Each square cell lists the pieces and the arcs' ends that come within reach of it, so a query
// reads just one.
pub type Board { cells: Map<Cell, List<Segment>>, ends: Map<Cell, List<Point>> }

pub fn Board.new() -> Board { Board { cells: Map(), ends: Map() } }

pub fn Board.add(edit self, arc: Arc) {
  for end in [arc.from, arc.to] {
    for cell in Rect.around([end]).grown(reach).cells(cell_size) {
      _ = @ends.get_or_insert(cell, []).push_unique(end)
    }
  }

  points = arc.points(piece_length)
  for at in 1..points.size {
    piece = Segment { from: points[at - 1], to: points[at] }
    for cell in Rect.around([piece.from, piece.to]).grown(reach).cells(cell_size) {
      @cells.get_or_insert(cell, []).push(piece)
    }
  }
}

// The distance to the nearest line, or `reach` if there's none so near.
pub fn Board.clearance(self, point: Point) -> F64 {
  pieces = @cells.get(cell_of(point, cell_size)) else return reach
  var nearest = reach
  for piece in pieces { nearest = min(nearest, piece.distance_to(point)) }
  nearest
}

// Whether an arc ends within this distance, which has to be no more than `reach`.
pub fn Board.has_mark_near(self, point: Point, within: F64) -> Bool {
  ends = @ends.get(cell_of(point, cell_size)) else return false
  ends.any(end => geometry.distance(end, point) < within)
}

// Whether an arc ends within this distance of an area, anywhere but at `own`. The same limit holds.
pub fn Board.has_other_mark_near(self, area: Rect, within: F64, own: Point) -> Bool {
  surroundings = area.grown(within)
  area.cells(cell_size).any(cell => {
    @ends.get(cell) is some(ends) and ends.any(end => end != own and surroundings.has(end))
  })
}

// How many lines a segment crosses. It has to be no longer than `reach`.
pub fn Board.crossings(self, segment: Segment) -> Size {
  pieces = @cells.get(cell_of(segment.from, cell_size)) else return 0
  pieces.count(piece => piece.crosses(segment))
}
