// The shapes that a stretch of runs could be drawn in, and how awkward each would look by itself.
import math { pi, tau }
import ./geometry { Arc, Point, direction, distance }

// The ideal distance between a run's two marks.
pub const run_length = 140.0

// A run between two loops is drawn straight if it would bend more than this, like the wall between
// two bubbles. Its bulge would otherwise squeeze the loop outside it.
const max_wall_bend = 0.55

// An arc for each run of the stretch, in the order that they're walked.
pub data Shape { arcs: List<Arc>, cost: F64 }

// A circle that leaves `start` and comes back to it, with its center in the direction `heading`.
// `is_wall` says of each run whether it lies between two loops.
pub fn ring(start: Point, heading: F64, is_wall: [Bool], scale: F64) -> Shape {
  count = F64(is_wall.size)
  radius = scale * run_length / (2.0 * (pi / count).sin())
  center = start + direction(heading).scale(radius)
  marks = List.filled_by(is_wall.size + 1, at => {
    center - direction(heading + tau * F64(at % is_wall.size) / count).scale(radius)
  })

  bend = -min(pi / count, 1.0)
  arcs = List.filled_by(is_wall.size, at => Arc { from: marks[at], to: marks[at + 1], bend })
  priced(straighten_walls(arcs, is_wall), is_wall, run_length)
}

// A ring that opens no wider than the angle `room` at `start`. If a circle would, it's a petal.
pub fn ring_within(room: F64, start: Point, heading: F64, is_wall: [Bool], scale: F64) -> Shape {
  count = is_wall.size
  if room >= if count == 2 { 2.0 } else { pi } { return ring(start, heading, is_wall, scale) }
  (half, length) = (room / 2.0, scale * run_length)
  arcs: List<Arc> = if count == 2 {
    tip = start + direction(heading).scale(length)
    [Arc { from: start, to: tip, bend: -half }, Arc { from: tip, to: start, bend: -half }]
  } else {
    // However thin it is, it's long enough to keep these two marks apart.
    spread = max(0.7 * half, 0.01)
    stem = max(length, 20.0 / spread.sin())
    from = start + direction(heading - spread).scale(stem)
    to = start + direction(heading + spread).scale(stem)
    far_side = Arc {
      from,
      to,
      bend: -max(natural_bend(distance(from, to) / (0.6 * run_length), count - 2), 0.8),
    }

    [Arc { from: start, to: from, bend: -0.3 * half }]
      + divide(far_side, count - 2, 0.0)
      + [Arc { from: to, to: start, bend: -0.3 * half }]
  }

  // A thin petal has to be longer to hold a label.
  var petal = priced(straighten_walls(arcs, is_wall), is_wall, run_length)
  petal.cost += stretch_cost(min(room * scale / 1.4, 1.0)) / 2.0
  petal
}

// `offset`, from 0 to 1, shifts the bends that are tried, so that however many ears join the same
// two marks, no two are the same. `roominess` scales the ideal length of a run.
pub data Variation { offset: F64, roominess: F64 = 1.0 }

// Arcs of many sizes from one mark to another, on both sides.
pub fn ears(from: Point, to: Point, is_wall: [Bool], variation: Variation) -> List<Shape> {
  ideal = run_length * variation.roominess
  natural = natural_bend(distance(from, to) / ideal, is_wall.size)
  bends = [natural] + List.filled_by(29, step => 0.1 * (F64(step) + variation.offset))
  var shapes = List<Shape>()
  for bend in bends.flat_map(bend => [bend, -bend]) {
    for skew in skews(is_wall.size) {
      arcs = divide(Arc { from, to, bend }, is_wall.size, skew)
      shapes.push(priced(arcs, is_wall, ideal))
      flatter = straighten_walls(arcs, is_wall)
      if flatter != arcs { shapes.push(priced(flatter, is_wall, ideal)) }
    }
  }

  shapes
}

// Two runs can be very unequal, to make the thin triangles that fit around a busy mark.
fn skews(count: Size) -> List<F64> {
  most = match count {
    1 => 0
    2 => 4
    else => 2
  }

  List.filled_by(2 * most + 1, step => 0.33 * F64(step - most))
}

// Cuts an arc into runs, which are longer toward its start if `skew` is positive.
fn divide(whole: Arc, count: Size, skew: F64) -> List<Arc> {
  cuts = List.filled_by(count + 1, at => {
    even = F64(at) / F64(count)
    even + skew * even * (1.0 - even)
  })

  List.filled_by(count, at => whole.part(cuts[at], cuts[at + 1]))
}

// A straight run to a new mark.
pub fn spur(start: Point, heading: F64, scale: F64) -> Shape {
  end = start + direction(heading).scale(0.8 * scale * run_length)
  Shape { arcs: [Arc { from: start, to: end, bend: 0.0 }], cost: stretch_cost(scale) }
}

// The bend at which `count` runs of length 1 just span the gap.
fn natural_bend(gap: F64, count: Size) -> F64 {
  if count == 1 { return 0.0 }
  var low = 0.0, high = pi
  for _ in 0..30 {
    bend = (low + high) / 2.0
    if bend.sin() / (bend / F64(count)).sin() > gap { low = bend } else { high = bend }
  }

  low
}

fn straighten_walls(arcs: [Arc], is_wall: [Bool]) -> List<Arc> {
  List.filled_by(arcs.size, at => {
    if is_wall[at] and arcs[at].bend.abs() > max_wall_bend {
      Arc { ..arcs[at], bend: 0.0 }
    } else {
      arcs[at]
    }
  })
}

// Walls look best straight, and other runs gently curved.
fn priced(arcs: [Arc], is_wall: [Bool], ideal: F64) -> Shape {
  var cost = 0.0
  for at, arc in arcs {
    cost += stretch_cost(arc.length() / ideal)
    cost += if is_wall[at] { 1.5 * arc.bend.powi(2) } else { 0.5 * (arc.bend.abs() - 0.5).powi(2) }
  }

  Shape { arcs, cost }
}

// A run that's too short leaves no room for labels, which is worse than one that's too long.
fn stretch_cost(scale: F64) -> F64 {
  scale.ln().powi(2) * if scale < 1.0 { 8.0 } else { 3.0 }
}
