// The shortest paths from one mark to those around it, by Dijkstra's method. Ties are broken as
// basis.stet says.
import bitset { BitSet }
import ./loops { Loop, Step }
import ./survey { Run, Survey }

// In a survey without lengths, each run counts as one.
pub fn weight(run: Run) -> Int { max(run.length, 1) }

// The shortest path from the root to a mark. `branch` is its first mark after the root.
data Route { length: Int, size: Int, branch: Size, last_step: Step? }

// One of these serves for many searches, so that each costs only as much as it reaches.
pub type Paths {
  runs: [Run],
  pub readonly exits: List<List<Step>>,

  // For each mark, and the marks that have one.
  routes: List<Route?>,
  pub readonly reached: List<Size> = [],
}

pub fn Paths.new(survey: Survey) -> Paths {
  Paths {
    runs: survey.runs,
    exits: loops.exits(survey),
    routes: List.filled(survey.marks.size, none),
  }
}

// Searches afresh, as far as `max_length` from the root and never through `avoided`. With a `goal`,
// it stops there, and only the path to that is sure to be the shortest.
pub fn Paths.search(edit self, root: Size, max_length: Int, avoided: BitSet, goal: Size? = none) {
  for mark in @reached { @routes[mark] = none }
  @reached = [root]
  @routes[root] = Route { length: 0, size: 0, branch: root, last_step: none }
  var waiting = Heap<(Int, Size)>()
  waiting.push((0, root), (a, b) => a.0 < b.0)
  while waiting.pop((a, b) => a.0 < b.0) is some((distance, mark)) {
    if mark == goal { return }
    so_far = @routes[mark] else panic("a waiting mark has a route")
    if so_far.length < distance { continue }
    for step in @exits[mark] {
      (end, length) = (step.end(@runs), distance + weight(@runs[step.run]))
      if length > max_length or avoided.has(end) { continue }
      branch = if mark == root { end } else { so_far.branch }
      route = Route { length, size: so_far.size + 1, branch, last_step: step }
      known = @routes[end]
      if known is some(rival) and not @is_shorter(route, rival) { continue }
      if known is none { @reached.push(end) }
      if known?.length != length { waiting.push((length, end), (a, b) => a.0 < b.0) }
      @routes[end] = route
    }
  }
}

// If there's a shorter way between a run's marks, returns the loop that the two make.
pub fn Paths.bypass(edit self, run: Size) -> Loop? {
  ends = @runs[run]
  @search(ends.from, weight(ends), BitSet.new(), ends.to)
  @close_loop(Step { run, is_forward: true }, 2 * weight(ends))
}

// Compares two paths to one mark. A tie is followed back to where they part.
fn Paths.is_shorter(self, route: Route, rival: Route) -> Bool {
  if route.length != rival.length { return route.length < rival.length }
  if route.size != rival.size { return route.size < rival.size }
  var ours = route, theirs = rival, our_latest = 0, their_latest = 0
  loop {
    our_step = ours.last_step else panic("paths part at the root or after it")
    their_step = theirs.last_step else panic("the paths have equally many runs")
    our_latest = max(our_latest, our_step.run)
    their_latest = max(their_latest, their_step.run)
    if our_step.start(@runs) == their_step.start(@runs) { return our_latest < their_latest }
    (ours, theirs) = (@route_before(our_step), @route_before(their_step))
  }
}

fn Paths.route_before(self, step: Step) -> Route {
  @routes[step.start(@runs)] else panic("a path's marks have routes")
}

// Returns the loop that goes out from the root, along `step` and back, if there is one. Only a
// forward step gives one, so that each is found once.
pub fn Paths.close_loop(self, step: Step, max_length: Int) -> Loop? {
  if not step.is_forward { return none }
  out = try @routes[step.start(@runs)]
  back = try @routes[step.end(@runs)]
  is_on_a_path = back.last_step == step or out.last_step == step.reversed()
  length = out.length + weight(@runs[step.run]) + back.length
  if is_on_a_path or out.branch == back.branch or length > max_length { return none }
  loops.walked_back(@way_back(out)) + [step] + @way_back(back)
}

fn Paths.way_back(self, route: Route) -> List<Step> {
  var steps = List<Step>(), left = route
  while left.last_step is some(step) {
    steps.push(step.reversed())
    left = @route_before(step)
  }

  steps
}
