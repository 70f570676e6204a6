// Chooses a survey's short independent loops: a minimum cycle basis, by Horton's method.
//
// Of two equally long paths or loops, the one that avoids the latest run in which they differ
// counts as the shorter. With no ties, the choice depends only on which loops exist. So removing
// either of two runs that lie on the same loops leads to the same choice, and removing any run
// keeps the chosen loops that avoid it.
import ./independence { Witness }
import ./loops { Loop, Step }
import ./span { Span }
import ./survey { Run, Survey }

// Returns the loops, largest first. Each begins with its earliest run, walked forward.
pub fn shortest_loops(survey: Survey) -> List<Loop> {
  claim every steps in result { loops.forms_loop(steps, survey.runs) }
  claim independence.are_independent(result)
  claim result.size == survey.runs.size - survey.marks.size + loops.count_networks(survey)

  choices = search(survey)
  chosen = choices.map(choice => choice.steps)
  if not chosen.all(steps => loops.is_loop(steps, survey.runs)) { panic("a chosen loop is closed") }
  if not independence.is_shown(chosen, choices.map(choice => choice.witness), survey.runs.size) {
    panic("the chosen loops are independent")
  }

  if chosen.size != survey.runs.size - survey.marks.size + loops.count_networks(survey) {
    panic("the loop count is measurements minus marks plus networks")
  }

  chosen
}

data Choice { steps: Loop, witness: Witness }

fn search(survey: Survey) -> List<Choice> {
  exits = loops.exits(survey)
  var chosen = List<Choice>(), span = Span.new(survey), max_size = 2

  // Most loops are short, and a search that stays near its root finds them cheaply.
  while not span.open_runs.is_empty() {
    if max_size > 2 * survey.runs.size { panic("no loop is longer than all of the runs") }
    var found = candidates(survey.runs, exits, span, max_size)
    found.sort_with((a, b) => a.rank < b.rank)
    for candidate in found {
      runs = span.add(candidate.steps) else continue
      witness = Witness { turn: chosen.size, runs }
      chosen.push(Choice { steps: from_earliest_run(candidate.steps), witness })
    }

    max_size *= 2
  }

  chosen.sorted_by(choice => (-choice.steps.size, choice.steps.map(step => step.run).sorted()))
}

data Candidate { steps: Loop, rank: (Size, List<Size>) }

// Returns loops of at most `max_size` runs, among which are all of that size that are still to be
// chosen. Seen from any of its marks, such a loop is two shortest paths joined by one run.
fn candidates(runs: [Run], exits: [List<Step>], span: Span, max_size: Int) -> List<Candidate> {
  var found = List<Candidate>(), finished_roots = Set<Size>()
  for open_run in span.open_runs {
    root = runs[open_run].from
    if finished_roots.has(root) { continue }
    paths = shortest_paths(runs, exits, root, max_size / 2, finished_roots)
    for mark, _ in paths {
      for step in exits[mark] {
        steps = close_loop(runs, paths, step, max_size) else continue
        if span.is_independent(steps) {
          rank = (steps.size, steps.map(part => part.run).sorted().reversed())
          found.push(Candidate { steps, rank })
        }
      }
    }

    finished_roots.add(root)
  }

  found
}

// The shortest path from a root to a mark. `branch` is its first mark after the root.
data Route { size: Int, branch: Size, last_step: Step? }

// Searches breadth first, as far as `max_size` runs from the root and never through `avoided`.
fn shortest_paths(
  runs: [Run],
  exits: [List<Step>],
  root: Size,
  max_size: Int,
  avoided: Set<Size>,
) -> Map<Size, Route> {
  var paths = Map.of_pairs([(root, Route { size: 0, branch: root, last_step: none })]), next = 0
  while next < paths.size and paths.value_at(next).size < max_size {
    mark = paths.key_at(next)
    so_far = paths.value_at(next)
    next += 1
    for step in exits[mark] {
      end = step.end(runs)
      if avoided.has(end) { continue }
      if paths.get(end) is some(known) {
        rival = known.last_step else continue
        if known.size <= so_far.size or not wins_tie(runs, paths, step, rival) { continue }
      }

      branch = if mark == root { end } else { so_far.branch }
      paths[end] = Route { size: so_far.size + 1, branch, last_step: step }
    }
  }

  paths
}

// Compares two equally long paths, given their last steps, back to where they part.
fn wins_tie(runs: [Run], paths: Map<Size, Route>, step: Step, rival: Step) -> Bool {
  var ours = step, theirs = rival, our_latest = step.run, their_latest = rival.run
  while ours.start(runs) != theirs.start(runs) {
    ours = step_into(paths, ours.start(runs)) else panic("paths part at the root or after it")
    theirs = step_into(paths, theirs.start(runs)) else panic("the paths are equally long")
    our_latest = max(our_latest, ours.run)
    their_latest = max(their_latest, theirs.run)
  }

  our_latest < their_latest
}

fn step_into(paths: Map<Size, Route>, mark: Size) -> Step? { (try paths.get(mark)).last_step }

// Returns the loop that goes out from the root, along `step` and back, if there is one. Only a
// forward step gives one, so that each is found once.
fn close_loop(runs: [Run], paths: Map<Size, Route>, step: Step, max_size: Int) -> Loop? {
  if not step.is_forward { return none }
  out = try paths.get(step.start(runs))
  back = try paths.get(step.end(runs))
  is_on_a_path = back.last_step == step or out.last_step == step.reversed()
  if is_on_a_path or out.branch == back.branch or out.size + 1 + back.size > max_size {
    return none
  }

  way_out = backward(path_to_root(runs, paths, step.start(runs)))
  way_out + [step] + path_to_root(runs, paths, step.end(runs))
}

fn path_to_root(runs: [Run], paths: Map<Size, Route>, from: Size) -> List<Step> {
  var steps = List<Step>(), mark = from
  while step_into(paths, mark) is some(step) {
    steps.push(step.reversed())
    mark = step.start(runs)
  }

  steps
}

fn backward(steps: [Step]) -> List<Step> { steps.reversed().map(step => step.reversed()) }

fn from_earliest_run(steps: [Step]) -> Loop {
  first = steps.find_min_by(step => step.run) else panic("a loop has runs")
  if not steps[first].is_forward { return from_earliest_run(backward(steps)) }
  steps[first..] + steps[..first]
}
