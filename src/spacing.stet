// Makes room in a finished network, where a run would otherwise be misread. The sketch only weighs
// that against other flaws, and can't move a run out of the way of what's drawn later.
import math { pi }
import ./geometry { Arc, Point, Rect }
import ./grid { Cell, Grid }
import ./sizes

// From a run to the center of a mark that it doesn't join. Even its highlight then misses the dot.
const mark_gap = sizes.touching_distance + 1.0

// From a run to the middle of a repeat. Either can then be highlighted and leave a gap.
const repeat_gap = sizes.highlight_reach + 4.0

// A run that's in the way is bent, and if that isn't enough, the network is enlarged too. Each
// round has a zoom, and the most that a bend may change.
const rounds = [
  (1.0, 0.2),
  (1.2, 0.4),
  (1.45, 0.8),
  (1.75, 1.6),
  (2.1, pi),
  (2.5, pi),
  (3.0, pi),
  (4.0, pi),
  (6.0, pi),
]

const bend_step = 0.01

// Placing the labels takes memory for each pixel of line, so a network isn't enlarged beyond this.
const max_total_length = 3_000_000.0

// An arc grows without limit as its bend nears pi.
const max_bend = 2.9

const cell_size = 48.0

// The arcs have the ends that they had, and are clear once they're enlarged by `zoom`.
pub data Spaced { arcs: List<Arc>, zoom: F64 }

// What a run has to keep clear of.
type Obstacles = marks_and_repeats | only_marks

// `repeats` are positions in `arcs`.
pub fn spread(arcs: [Arc], repeats: Set<Size>) -> Spaced {
  var room = Room.new(arcs, repeats), cramped = List.filled_by(arcs.size, run => Size(run))
  var total_length = 0.0
  for arc in arcs { total_length += arc.length() }
  for (zoom, swing) in rounds {
    if zoom * total_length <= max_total_length { room.zoom = zoom }
    cramped = room.clear(cramped, swing, :marks_and_repeats)
    if cramped.is_empty() { break }
  }

  // With no room for both, a false tie is worse than a repeat that's hard to see.
  _ = room.clear(cramped, pi, :only_marks)
  Spaced { arcs: room.arcs, zoom: room.zoom }
}

// Runs are positions in `arcs`. A run stays listed in the cells that it has been bent away from.
data Room {
  arcs: List<Arc>,
  repeats: Set<Size>,
  zoom: F64 = 1.0,

  // The marks, and the repeats' middles, in the cells of their `surroundings`.
  marks: Grid<Point> = grid.new(cell_size),
  middles: Grid<Size> = grid.new(cell_size),

  // The runs, in the cells along them.
  lines: Grid<Size> = grid.new(cell_size),
}

fn Room.new(arcs: [Arc], repeats: Set<Size>) -> Room {
  var room = Room { arcs: copy arcs, repeats }
  for run, arc in arcs {
    room.put(run, arc)
    for mark in [arc.from, arc.to] { room.marks.add_once(mark, surroundings(mark)) }
  }

  room
}

fn Room.put(edit self, run: Size, arc: Arc) {
  @arcs[run] = arc
  if @repeats.is_empty() { return }
  @lines.add_along(run, arc)
  if @repeats.has(run) { @middles.add(run, surroundings(arc.at(0.5))) }
}

// If an arc comes within a gap of the spot, one of the cells along it touches this area.
fn surroundings(spot: Point) -> Rect { Rect.around_disk(spot, mark_gap + cell_size / 2.0) }

// Returns the runs that are still cramped. A run only moves to where it's in nobody's way, so one
// that's clear stays clear.
fn Room.clear(edit self, runs: [Size], swing: F64, obstacles: Obstacles) -> List<Size> {
  var stuck = List<Size>()
  for run in runs {
    if @is_clear(run, @arcs[run], obstacles) { continue }
    if @nearest_clear(run, swing, obstacles) is some(arc) {
      @put(run, arc)
    } else {
      stuck.push(run)
    }
  }

  stuck
}

fn Room.nearest_clear(self, run: Size, swing: F64, obstacles: Obstacles) -> Arc? {
  arc = @arcs[run]
  for step in 1..=(swing / bend_step).to_int_clamped() {
    for side in [1.0, -1.0] {
      bent = Arc { ..arc, bend: arc.bend + side * bend_step * F64(step) }
      if bent.bend.abs() <= max_bend and @is_clear(run, bent, obstacles) { return bent }
    }
  }

  none
}

// Whether the run could be drawn as this arc.
fn Room.is_clear(self, run: Size, arc: Arc, obstacles: Obstacles) -> Bool {
  minds_repeats = obstacles is :marks_and_repeats
  if minds_repeats and @repeats.has(run) and not @is_alone_at(run, arc.at(0.5)) { return false }

  // All three grids have the same cells.
  @lines.cells_along(arc).all(cell => {
    @misses_marks(arc, cell) and (not minds_repeats or @misses_middles(run, arc, cell))
  })
}

fn Room.is_alone_at(self, run: Size, middle: Point) -> Bool {
  not @lines.any_in(surroundings(middle), other => {
    other != run and @gap(@arcs[other], middle) < repeat_gap
  })
}

fn Room.misses_marks(self, arc: Arc, cell: Cell) -> Bool {
  @marks.in_cell(cell)
    .all(mark => mark == arc.from or mark == arc.to or @gap(arc, mark) >= mark_gap)
}

fn Room.misses_middles(self, run: Size, arc: Arc, cell: Cell) -> Bool {
  others = @middles.in_cell(cell)
  others.all(other => other == run or @gap(arc, @arcs[other].at(0.5)) >= repeat_gap)
}

fn Room.gap(self, arc: Arc, spot: Point) -> F64 { @zoom * arc.distance_to(spot) }
