// The shapes that a stretch of runs could be drawn in, and how awkward each would look by itself.
import math { pi, tau }
import ./geometry { Arc, Point, direction, distance }

// The ideal distance between a run's two marks.
pub const run_length = 140.0

// A run between two loops is drawn straight if it would bend more than this, like the wall between
// two bubbles. Its bulge would otherwise squeeze the loop outside it.
const max_wall_bend = 0.55

// An arc for each run of the stretch, in the order that they're walked.
pub data Shape { arcs: List<Arc>, cost: F64 }

// A circle that leaves `start` and comes back to it, with its center in the direction `heading`.
// `is_wall` says of each run whether it lies between two loops.
pub fn ring(start: Point, heading: F64, is_wall: [Bool], scale: F64) -> Shape {
  count = F64(is_wall.size)
  radius = scale * run_length / (2.0 * (pi / count).sin())
  center = start + direction(heading).scale(radius)
  marks = List.filled_by(is_wall.size + 1, at => {
    center - direction(heading + tau * F64(at % is_wall.size) / count).scale(radius)
  })

  through(marks, -min(pi / count, 1.0), is_wall, straightens: true)
}

// Arcs of many sizes from one mark to another, on both sides. `offset`, from 0 to 1, shifts their
// bends, so that however many join the same two marks, no two are the same.
pub fn ears(from: Point, to: Point, is_wall: [Bool], offset: F64) -> List<Shape> {
  natural = natural_bend(distance(from, to), is_wall.size)
  bends = [natural] + List.filled_by(19, step => 0.15 * (F64(step) + offset))
  var shapes = List<Shape>()
  for bend in bends.flat_map(bend => [bend, -bend]) {
    whole = Arc { from, to, bend }
    marks = List.filled_by(is_wall.size + 1, at => whole.at(F64(at) / F64(is_wall.size)))
    run_bend = bend / F64(is_wall.size)
    shapes.push(through(marks, run_bend, is_wall, straightens: false))
    if is_wall.has(true) and run_bend.abs() > max_wall_bend {
      shapes.push(through(marks, run_bend, is_wall, straightens: true))
    }
  }

  shapes
}

// A straight run to a new mark.
pub fn spur(start: Point, heading: F64, scale: F64) -> Shape {
  end = start + direction(heading).scale(0.8 * scale * run_length)
  Shape { arcs: [Arc { from: start, to: end, bend: 0.0 }], cost: stretch_cost(scale) }
}

// The bend at which `count` runs of the ideal length just span the gap.
fn natural_bend(gap: F64, count: Size) -> F64 {
  if count == 1 { return 0.0 }
  var low = 0.0, high = pi
  for _ in 0..30 {
    bend = (low + high) / 2.0
    if run_length * bend.sin() / (bend / F64(count)).sin() > gap { low = bend } else { high = bend }
  }

  low
}

fn through(marks: [Point], run_bend: F64, is_wall: [Bool], straightens: Bool) -> Shape {
  var shape = Shape { arcs: [], cost: 0.0 }
  for at, wall in is_wall {
    bend = if straightens and wall and run_bend.abs() > max_wall_bend { 0.0 } else { run_bend }
    arc = Arc { from: marks[at], to: marks[at + 1], bend }
    shape.cost += stretch_cost(arc.length() / run_length)
    shape.cost += if wall { 1.5 * bend * bend } else { 0.5 * (bend.abs() - 0.5).powi(2) }
    shape.arcs.push(arc)
  }

  shape
}

// A run that's too short leaves no room for labels, which is worse than one that's too long.
fn stretch_cost(scale: F64) -> F64 {
  scale.ln().powi(2) * if scale < 1.0 { 8.0 } else { 3.0 }
}
