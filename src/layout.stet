// Places every mark and run: each network's largest loop first, and then the others around it.
import math { pi }
import vectors { vec2 }
import ./findings { Findings }
import ./geometry { Arc, Point, Rect }
import ./growth { Network }
import ./loops { Step }
import ./repeats
import ./sketch { Sketch }
import ./spacing
import ./survey { Run, Survey }

// The room around each network for its labels.
const network_margin = 50.0

// A point for each mark, and an arc for each run, from its `from` mark to its `to` mark.
pub data Layout { marks: List<Point>, arcs: List<Arc> }

// The shortest loops by distance often go around several others. Attaching those as arcs would
// tangle the chart, so it's then built from the loops with the fewest runs.
pub fn arrange(survey: Survey, found: Findings) -> Layout {
  if not found.tolerance.needs_lengths() or can_lie_side_by_side(found) {
    return best_attempt(survey, found)
  }

  bare = Survey { ..survey, runs: survey.runs.map(run => Run { ..run, rise: 0, length: 0 }) }
  best_attempt(bare, findings.examine(bare, :flat(0)))
}

// A run has only two sides. Pairs of repeats don't count, since they can lie one around another.
fn can_lie_side_by_side(findings: Findings) -> Bool {
  findings.loops_of_run.all(on => {
    on.count(index => not repeats.is_pair(findings.closures[index].steps)) <= 2
  })
}

// An early arc can crowd a later one, so this keeps the best of several attempts. A large survey
// gets fewer, to save time.
fn best_attempt(survey: Survey, findings: Findings) -> Layout {
  count = (2000 / (survey.runs.size + 1)).clamp(1, 24)
  attempts = List.filled_by(count, seed => attempt(survey, findings, u64(seed)))
  best = attempts.min_by(each => each.cost) else panic("there was an attempt")
  var layout = copy best.layout
  layout.pack(best.networks, survey, findings)
  layout
}

data Attempt { layout: Layout, networks: List<Network>, cost: F64 }

fn attempt(survey: Survey, findings: Findings, seed: u64) -> Attempt {
  var sketch = Sketch.new(survey, findings, seed)
  networks = growth.grow_all(edit sketch, survey, findings)
  layout = Layout {
    marks: sketch.marks.map(point => point else panic("each mark is in a network")),
    arcs: sketch.arcs.map(arc => arc else panic("each run is on a loop or dangles")),
  }

  Attempt { layout, networks, cost: sketch.cost }
}

pub fn Layout.arcs_along(self, steps: [Step]) -> List<Arc> {
  steps.map(step => if step.is_forward { @arcs[step.run] } else { @arcs[step.run].reversed() })
}

// Makes room in each network if it's cramped, turns it to lie flat, and sets them out in rows.
fn Layout.pack(edit self, networks: [Network], survey: Survey, findings: Findings) {
  var areas = List<Rect>()
  for network in networks {
    @make_room(network, survey, findings)
    points = network.marks.map(mark => @marks[mark])
      + geometry.outline(network.runs.map(run => @arcs[run]))
    turn = flattest_turn(points)
    @move(network, point => point.rotate(turn))
    areas.push(Rect.around(points.map(point => point.rotate(turn))).grown(network_margin))
  }

  var total_area = 0.0
  for area in areas { total_area += area.size().x * area.size().y }
  row_width = max(1.4 * total_area.sqrt(), 900.0)
  var corner = Point.zero(), bottom = 0.0
  for at, network in networks {
    size = areas[at].size()
    if corner.x > 0.0 and corner.x + size.x > row_width { corner = vec2(0.0, bottom) }
    @move(network, point => point - areas[at].low + corner)
    corner.x += size.x
    bottom = max(bottom, corner.y + size.y)
  }
}

fn Layout.make_room(edit self, network: Network, survey: Survey, findings: Findings) {
  zoom = @zoom(network, findings)
  @move(network, point => point.scale(zoom))
  runs = network.runs.keys()
  spaced =
    spacing.spread(runs.map(run => @arcs[run]), repeats.among(@runs_as_seen(network, survey)))
  for at, run in runs { @arcs[run] = spaced.arcs[at] }
  @move(network, point => point.scale(spaced.zoom))
}

// Around a mark with hundreds of runs, other marks can land on the very same spot. They look like
// one mark, so their runs have to be kept apart as if they were repeats.
fn Layout.runs_as_seen(self, network: Network, survey: Survey) -> List<Run> {
  by_spot = network.marks.keys().sorted_by(mark => (@marks[mark].x, @marks[mark].y))
  var seen_as = Map<Size, Size>()
  for stack in by_spot.chunks_by(mark => @marks[mark]) {
    for mark in stack { seen_as[mark] = stack[0] }
  }

  network.runs.map(at => {
    run = survey.runs[at]
    Run { ..run, from: seen_as[run.from], to: seen_as[run.to] }
  })
}

// Enlarges a network whose shortest run or narrowest loop has no room for a label, up to a point.
fn Layout.zoom(self, network: Network, findings: Findings) -> F64 {
  var zoom = 1.0, own_loops = Set<Size>()
  for run in network.runs {
    zoom = max(zoom, 90.0 / @arcs[run].length())
    own_loops.add_all(findings.loops_of_run[run])
  }

  for index in own_loops {
    arcs = @arcs_along(findings.closures[index].steps)
    var perimeter = 0.0
    for arc in arcs { perimeter += arc.length() }
    radius = 2.0 * geometry.signed_area(geometry.outline(arcs)).abs() / perimeter
    zoom = max(zoom, 30.0 / radius)
  }

  min(zoom, 1.7)
}

fn flattest_turn(points: [Point]) -> Point {
  turns = List.filled_by(24, step => geometry.direction(F64(step) * pi / 24.0))
  best = turns.min_by(turn => {
    size = Rect.around(points.map(point => point.rotate(turn))).size()
    size.x + 2.0 * size.y
  })

  best else panic("there are turns")
}

fn Layout.move(edit self, network: Network, to: fn(Point) -> Point) {
  for mark in network.marks { @marks[mark] = to(@marks[mark]) }
  for run in network.runs {
    arc = @arcs[run]
    @arcs[run] = Arc { from: to(arc.from), to: to(arc.to), bend: arc.bend }
  }
}
