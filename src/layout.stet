// Places every mark and run. The survey is sketched several times, and the networks of the best
// sketch are then enlarged where they're cramped, and packed on the page.
import ./enlarging
import ./findings { Findings }
import ./geometry { Arc, Point }
import ./growth { Network }
import ./loops { Step }
import ./packing
import ./repeats
import ./sketch { Sketch }
import ./survey { Run, Survey }

// A point for each mark, and an arc for each run, from its `from` mark to its `to` mark.
pub data Layout { marks: List<Point>, arcs: List<Arc> }

// The shortest loops by distance often go around several others. Attaching those as arcs would
// tangle the chart, so it's then built from the loops with the fewest runs.
pub fn arrange(survey: Survey, found: Findings) -> Layout {
  if not found.tolerance.needs_lengths() or can_lie_side_by_side(found) {
    return best_attempt(survey, found)
  }

  bare = Survey { ..survey, runs: survey.runs.map(run => Run { ..run, rise: 0, length: 0 }) }
  best_attempt(bare, findings.examine(bare, :flat(0)))
}

// A run has only two sides. Pairs of repeats don't count, since they can lie one around another.
fn can_lie_side_by_side(findings: Findings) -> Bool {
  findings.loops_of_run.all(on => {
    on.count(index => not repeats.is_pair(findings.closures[index].steps)) <= 2
  })
}

// An early arc can crowd a later one, so this keeps the best of several attempts. A large survey
// gets fewer, to save time.
fn best_attempt(survey: Survey, findings: Findings) -> Layout {
  count = (2000 / (survey.runs.size + 1)).clamp(1, 24)
  attempts = List.filled_by(count, seed => attempt(survey, findings, u64(seed)))
  best = attempts.min_by(each => each.cost) else panic("there was an attempt")
  var layout = copy best.layout
  for network in best.networks { enlarging.make_room(edit layout, network, survey, findings) }
  packing.pack(edit layout, best.networks)
  layout
}

data Attempt { layout: Layout, networks: List<Network>, cost: F64 }

fn attempt(survey: Survey, findings: Findings, seed: u64) -> Attempt {
  var sketch = Sketch.new(survey, findings, seed)
  networks = growth.grow_all(edit sketch, survey, findings)
  layout = Layout {
    marks: sketch.marks.map(point => point else panic("each mark is in a network")),
    arcs: sketch.arcs.map(arc => arc else panic("each run is on a loop or dangles")),
  }

  Attempt { layout, networks, cost: sketch.cost }
}

pub fn Layout.arcs_along(self, steps: [Step]) -> List<Arc> {
  steps.map(step => if step.is_forward { @arcs[step.run] } else { @arcs[step.run].reversed() })
}

pub fn Layout.move(edit self, network: Network, to: fn(Point) -> Point) {
  for mark in network.marks { @marks[mark] = to(@marks[mark]) }
  for run in network.runs {
    arc = @arcs[run]
    @arcs[run] = Arc { from: to(arc.from), to: to(arc.to), bend: arc.bend }
  }
}
