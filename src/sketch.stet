// A drawing in progress, which gives each new stretch of runs the shape that suits it best.
import math { tau }
import random
import ./board { Board }
import ./crowding
import ./findings { Findings }
import ./geometry { Arc, Point }
import ./loops { Step }
import ./repeats
import ./shapes { Shape }
import ./survey { Run, Survey }

// For a loop that's on or around another. This is on the same scale as a shape's own cost.
const overlap_cost = 15.0

pub type Sketch {
  runs: [Run],
  findings: read Findings,
  pub readonly exits: List<List<Step>>,
  pub readonly marks: List<Point?>,

  // Each goes from its run's `from` mark to its `to` mark.
  pub readonly arcs: List<Arc?>,

  // The outlines of the loops that are finished, and the sides of their runs that they fill, each
  // as the step that goes clockwise around the loop.
  outlines: Map<Size, List<Point>>,
  filled_sides: Set<Step>,
  board: Board,
  rng: random.Rng,

  // How much longer than the ideal an ear's runs may aim to be.
  looseness: F64,

  // The total cost of the shapes that were chosen, with a little more for being loose.
  pub readonly cost: F64 = 0.0,
}

// Each seed gives a slightly different drawing.
pub fn Sketch.new(survey: Survey, findings: Findings, seed: u64) -> Sketch {
  Sketch {
    runs: survey.runs,
    findings,
    exits: loops.exits(survey),
    marks: List.filled(survey.marks.size, none),
    arcs: List.filled(survey.runs.size, none),
    outlines: Map(),
    filled_sides: Set(),
    board: Board.new(),
    rng: random.new(seed),
    looseness: 0.2 * F64(seed % 4),
  }
}

// Begins a separate network, on a clean board.
pub fn Sketch.begin_network(edit self, mark: Size) {
  @board = Board.new()
  @marks[mark] = Point.zero()
}

// Draws the runs of a loop that aren't there yet. One of its marks has to be placed.
pub fn Sketch.attach_loop(edit self, index: Size) {
  steps = copy @findings.closures[index].steps
  first = steps.find_where(step => @marks[step.start(@runs)] is not none)
    else panic("the loop touches the sketch")
  var stretch = List<Step>()
  for step in steps[first..] + steps[..first] {
    if @arcs[step.run] is not none { continue }
    stretch.push(step)
    if @marks[step.end(@runs)] is none { continue }
    variation = shapes.Variation {
      offset: @rng.float(),
      roominess: 1.0 + @looseness * @rng.float(),
    }

    shape = if stretch.size == steps.size {
      @best_ring(stretch)
    } else {
      @best_ear(stretch, steps, variation)
    }

    @draw(stretch, shape)
    stretch.clear()
  }

  corners = geometry.outline(steps.filter_map(step => @arc_along(step)))
  @filled_sides.extend(clockwise(steps, geometry.signed_area(corners)))
  @outlines[index] = corners
}

// Draws a dangling run from a placed mark.
pub fn Sketch.attach_spur(edit self, step: Step) {
  mark = step.start(@runs)
  leads_on = @exits[step.end(@runs)].size > 1
  options = @options_from(mark, 1.0, (heading, _, scale) => {
    var shape = shapes.spur(@position(mark), heading, scale)
    if leads_on { shape.cost += @cost_of_looking_on(shape.arcs[0]) }
    shape
  })

  @draw([step], @cheapest(options, is_tied_at_end: false, _ => 0.0))
}

fn Sketch.position(self, mark: Size) -> Point { @marks[mark] else panic("the mark is placed") }

fn Sketch.arc_along(self, step: Step) -> Arc? {
  arc = try @arcs[step.run]
  if step.is_forward { arc } else { arc.reversed() }
}

fn Sketch.draw(edit self, stretch: [Step], shape: Shape) {
  @cost += shape.cost + @looseness
  for at, step in stretch {
    end = step.end(@runs)
    if @marks[end] is none { @marks[end] = shape.arcs[at].to }
    arc = Arc { ..shape.arcs[at], from: @position(step.start(@runs)), to: @position(end) }
    @arcs[step.run] = if step.is_forward { arc } else { arc.reversed() }
    @board.add(arc)
  }
}

fn Sketch.walls(self, stretch: [Step]) -> List<Bool> {
  stretch.map(step => @findings.loops_of_run[step.run].size > 1)
}

fn Sketch.best_ring(self, stretch: [Step]) -> Shape {
  mark = stretch[0].start(@runs)
  is_wall = @walls(stretch)
  options = @options_from(mark, @portion_for(stretch), (heading, room, scale) => {
    shapes.ring_within(0.8 * room, @position(mark), heading, is_wall, scale)
  })

  // A ring belongs beside the others at its mark, and neither around nor inside one.
  nearby = @marks_near(stretch)
  @cheapest(options, is_tied_at_end: true, shape => {
    corners = geometry.outline(shape.arcs)
    is_nested = nearby.any(point => geometry.encloses(corners, point))
      or @is_inside_a_loop(mark, shape.arcs[0].heading(0.0))
    if is_nested { overlap_cost } else { 0.0 }
  })
}

// How much of a gap a ring may take, so that what's still to come at its mark fits beside it. A
// network's first loop stays a circle, unless it's just one of several pairs of repeats.
fn Sketch.portion_for(self, stretch: [Step]) -> F64 {
  mark = stretch[0].start(@runs)
  drawn = @headings(mark).size

  // A dangling run counts twice, since it needs room on both sides.
  dangling = @exits[mark].count(step => @arcs[step.run] is none and @findings.is_dangling(step.run))
  if drawn > 0 { return 2.0 / F64(@exits[mark].size - drawn + dangling) }
  if not repeats.is_pair(stretch) { return 1.0 }
  1.0 / F64(max(@neighbors(mark).size, @neighbors(stretch[0].end(@runs)).size))
}

fn Sketch.neighbors(self, mark: Size) -> Set<Size> {
  Set.of(@exits[mark].map(step => step.end(@runs)))
}

// Where the marks are that are placed, and one run away from a loop.
fn Sketch.marks_near(self, steps: [Step]) -> List<Point> {
  own = Set.of(steps.map(step => step.start(@runs)))
  var near = Set<Size>()
  for mark in own {
    if @marks[mark] is not none { near.add_all(@neighbors(mark)) }
  }

  near.difference(own).filter_map(mark => @marks[mark])
}

fn Sketch.best_ear(
  self,
  stretch: [Step],
  whole_loop: [Step],
  variation: shapes.Variation,
) -> Shape {
  from = @position(stretch[0].start(@runs))
  to = @position(stretch[stretch.size - 1].end(@runs))
  options = shapes.ears(from, to, @walls(stretch), variation)

  after = 1 + (whole_loop.find(stretch[0]) else panic("the stretch is part of the loop"))
  rest = (whole_loop[after..] + whole_loop[..after]).filter_map(step => @arc_along(step))
  is_pair = repeats.is_pair(whole_loop)
  nearby = if is_pair { @marks_near(whole_loop) } else { [] }
  @cheapest(options, is_tied_at_end: true, shape => {
    corners = geometry.outline(shape.arcs + rest)
    winding = geometry.signed_area(corners).sign()
    last = stretch.size - 1
    squeeze = @squeeze(stretch[0], shape.arcs[0], winding, is_pair)
      + @squeeze(stretch[last].reversed(), shape.arcs[last].reversed(), -winding, is_pair)

    // An ear on the wrong side would put its loop on top of a neighbor, or right around it.
    overlaps = clockwise(whole_loop, winding).any(side => @filled_sides.has(side))
      or nearby.any(point => geometry.encloses(corners, point))
    squeeze + if overlaps { overlap_cost } else { 0.0 }
  })
}

// `winding` is positive if the steps go clockwise already.
fn clockwise(steps: [Step], winding: F64) -> List<Step> {
  if winding > 0.0 { steps } else { steps.map(step => step.reversed()) }
}

// The cost of taking more than a fair share of the angle at a mark where other loops are still to
// come. `winding` is 1 if the new loop lies clockwise of the arc, and otherwise -1. A pair of
// repeats is drawn late, so it leaves room for all that still has to hang from the mark.
fn Sketch.squeeze(self, step: Step, arc: Arc, winding: F64, is_pair: Bool) -> F64 {
  mark = step.start(@runs)
  waiting = @exits[mark].count(other => {
    if other == step or @arcs[other.run] is not none { return false }
    (is_pair and @marks[other.end(@runs)] is none) or @needs_an_angle(other.run)
  })

  angles = @headings(mark).map(heading => (winding * (heading - arc.heading(0.0))).floor_mod(tau))
  if waiting == 0 or angles.is_empty() { return 0.0 }
  var taken = tau, left = tau
  for angle in angles { (taken, left) = (min(taken, angle), min(left, tau - angle)) }
  share = max(left / F64(waiting + 1), 0.01)
  12.0 * max(0.0, (min(taken, tau / 5.0) / share).ln()).powi(2)
}

// A run that dangles, or is only in pairs of repeats, takes whatever angle is left. If that's too
// little, spacing.stet makes room for it afterward.
fn Sketch.needs_an_angle(self, run: Size) -> Bool {
  @findings.loops_of_run[run].any(index => not repeats.is_pair(@findings.closures[index].steps))
}

// The directions in which the runs that are drawn leave a mark.
fn Sketch.headings(self, mark: Size) -> List<F64> {
  @exits[mark].filter_map(step => @arc_along(step)?.heading(0.0))
}

// Shapes of several sizes that head into the gaps between the runs at a mark, and keep to this
// portion of each. `make` is given a heading, the angle that it has room for, and a scale.
fn Sketch.options_from(
  self,
  mark: Size,
  portion: F64,
  make: fn(F64, F64, F64) -> Shape,
) -> List<Shape> {
  taken = @headings(mark)
  waiting = @exits[mark].size - taken.size
  var options = List<Shape>()
  for (start, width) in widest_gaps(taken) {
    is_indoors = @is_inside_a_loop(mark, start + width / 2.0)
    for share in [0.5, 0.4, 0.6, 0.3, 0.7, 0.15, 0.85] {
      for scale in [1.0, 0.55, 0.75, 1.4, 2.0] {
        var shape = make(start + share * portion * width, portion * width, scale)
        shape.cost += (share - 0.5).abs() / F64(waiting) - 0.2 * width
        shape.cost += 60.0 * (1.0 - portion) * (share - 0.5).abs()
        if is_indoors { shape.cost += overlap_cost / 3.0 }
        options.push(shape)
      }
    }
  }

  options
}

// Where the few widest gaps between these angles start, and their widths.
fn widest_gaps(angles: [F64]) -> List<(F64, F64)> {
  if angles.is_empty() { return [(0.0, tau)] }
  around = angles.map(angle => angle.floor_mod(tau)).sorted_by(angle => angle)
  gaps = List.filled_by(around.size, at => {
    (around[at], (around.get(at + 1) else (around[0] + tau)) - around[at])
  })

  gaps.sorted_by(gap => -gap.1).first_items(4)
}

fn Sketch.is_inside_a_loop(self, mark: Size, heading: F64) -> Bool {
  probe = @position(mark) + geometry.direction(heading).scale(8.0)
  @exits[mark].any(step => {
    @findings.loops_of_run[step.run].any(index => {
      @outlines.get(index) is some(corners) and geometry.encloses(corners, probe)
    })
  })
}

// A spur that more runs hang from needs room beyond its end.
fn Sketch.cost_of_looking_on(self, arc: Arc) -> F64 {
  beyond = arc.to + geometry.direction(arc.heading(1.0)).scale(1.5 * shapes.run_length)
  onward = Arc { from: arc.to, to: beyond, bend: 0.0 }
  crowding.cost(@board, [onward], is_tied_at_end: false, budget: crowding.crossing_cost) / 5.0
}

fn Sketch.cheapest(self, options: [Shape], is_tied_at_end: Bool, extra: fn(Shape) -> F64) -> Shape {
  var best = 0, least = F64.infinity()
  ranked = options.sorted_by(shape => shape.cost)
  for at, shape in ranked {
    if shape.cost >= least { break }
    so_far = shape.cost + extra(shape)
    total = so_far + crowding.cost(@board, shape.arcs, is_tied_at_end, least - so_far)
    if total < least { (best, least) = (at, total) }
  }

  Shape { arcs: ranked[best].arcs, cost: least }
}
