// Remembers the lines that are drawn so far, to say how much room there is at any spot.
import ./geometry { Arc, Cell, Point, Rect, Segment, cell_of }

// How far `clearance` can see.
pub const reach = 56.0

// Arcs are kept as straight pieces that are no longer than this.
pub const piece_length = 20.0

const cell_size = 32.0

// Each square cell lists the pieces that come within reach of it, so a query reads just one.
pub type Board { cells: Map<Cell, List<Segment>> }

pub fn Board.new() -> Board { Board { cells: Map() } }

pub fn Board.add(edit self, arc: Arc) {
  points = arc.points(piece_length)
  for at in 1..points.size {
    piece = Segment { from: points[at - 1], to: points[at] }
    for cell in Rect.around([piece.from, piece.to]).grown(reach).cells(cell_size) {
      @cells.get_or_insert(cell, []).push(piece)
    }
  }
}

// The distance to the nearest line, or `reach` if there's none so near.
pub fn Board.clearance(self, point: Point) -> F64 {
  pieces = @cells.get(cell_of(point, cell_size)) else return reach
  var nearest = reach
  for piece in pieces { nearest = min(nearest, piece.distance_to(point)) }
  nearest
}

// How many lines a segment crosses. It has to be no longer than `reach`.
pub fn Board.crossings(self, segment: Segment) -> Size {
  pieces = @cells.get(cell_of(segment.from, cell_size)) else return 0
  pieces.count(piece => piece.crosses(segment))
}
