// Makes room in a finished network, where a run would otherwise be misread. The sketch only weighs
// that against other flaws, and can't move a run out of the way of what's drawn later.
import ./geometry { Arc, Cell, Point, Rect, cell_of }

// From a run to the center of a mark that it doesn't join. Even its highlight then misses the dot.
const mark_gap = 14.0

// A run that's in the way is bent, and if that isn't enough, the network is enlarged too. Each
// round has a zoom, and the most that a bend may change.
const rounds = [
  (1.0, 0.2),
  (1.2, 0.4),
  (1.45, 0.8),
  (1.75, 1.6),
  (2.1, 3.2),
  (2.5, 3.2),
  (3.0, 3.2),
  (4.0, 3.2),
]

const steps_per_round = 32

// Placing the labels takes memory for each pixel of line, so a network isn't enlarged beyond this.
const max_total_length = 3_000_000.0

// An arc grows without limit as its bend nears pi.
const max_bend = 2.9

const cell_size = 48.0

// The arcs have the ends that they had, and are clear once they're enlarged by `zoom`.
pub data Spaced { arcs: List<Arc>, zoom: F64 }

pub fn spread(arcs: [Arc]) -> Spaced {
  var room = Room.new(arcs), cramped = List.filled_by(arcs.size, run => Size(run))
  var total_length = 0.0
  for arc in arcs { total_length += arc.length() }
  for (zoom, swing) in rounds {
    if zoom * total_length <= max_total_length { room.zoom = zoom }
    var stuck = List<Size>()
    for run in cramped {
      if room.nearest_clear(run, swing) is some(arc) {
        room.arcs[run] = arc
      } else {
        stuck.push(run)
      }
    }

    if stuck.is_empty() { break }
    cramped = stuck
  }

  Spaced { arcs: room.arcs, zoom: room.zoom }
}

// Each cell lists the marks that could be too near an arc with one of its points there.
data Room { arcs: List<Arc>, marks: Map<Cell, List<Point>> = Map(), zoom: F64 = 1.0 }

fn Room.new(arcs: [Arc]) -> Room {
  var room = Room { arcs: copy arcs }
  for mark in arcs.flat_map(arc => [arc.from, arc.to]) {
    for cell in cells_around(mark) { _ = room.marks.get_or_insert(cell, []).push_unique(mark) }
  }

  room
}

fn cells_along(arc: Arc) -> List<Cell> {
  arc.points(cell_size).map(point => cell_of(point, cell_size))
}

// An arc that comes within a gap of the spot has one of these among its own cells.
fn cells_around(spot: Point) -> List<Cell> {
  Rect.around([spot]).grown(mark_gap + cell_size / 2.0).cells(cell_size)
}

// The run as it is if that's clear, or else with the least change to its bend.
fn Room.nearest_clear(self, run: Size, swing: F64) -> Arc? {
  arc = @arcs[run]
  if @is_clear(arc) { return arc }
  for step in 1..=steps_per_round {
    for side in [1.0, -1.0] {
      bent = Arc { ..arc, bend: arc.bend + side * swing * F64(step) / F64(steps_per_round) }
      if bent.bend.abs() <= max_bend and @is_clear(bent) { return bent }
    }
  }

  none
}

fn Room.is_clear(self, arc: Arc) -> Bool {
  cells_along(arc).all(cell => {
    marks = @marks.get(cell) else return true
    marks.all(
      mark => mark == arc.from or mark == arc.to or @zoom * arc.distance_to(mark) >= mark_gap
    )
  })
}
