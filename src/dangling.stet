// Checks that no loop at all goes through a dangling run, whether it was chosen or not.
import ./loops { Loop, Step }
import ./survey { Run, Survey }

part proofs/dangling

// `is_dangling` has a flag for each run.
pub fn are_on_no_loop(survey: Survey, is_dangling: [Bool]) -> Bool {
  claim if result {
    every steps: Loop {
      if loops.forms_loop(steps, survey.runs) { avoids(steps, is_dangling) }
    }
  }

  zones = split_into_zones(survey, is_dangling)
  for at, run in survey.runs {
    (from, to) = (zones.of_mark[run.from], zones.of_mark[run.to])
    if is_dangling[at] != (from != to) { return false }
    if from != to and zones.gates[max(from, to)] != at { return false }
  }

  prove every steps: Loop {
    if loops.forms_loop(steps, survey.runs) { avoids(steps, is_dangling) }
  } by {
    loop_stays_in_one_zone(steps, survey.runs, zones, is_dangling)
  }

  true
}

pub spec fn avoids(steps: [Step], is_dangling: [Bool]) -> Bool {
  every step in steps { is_dangling.get(step.run) == false }
}

// The dangling runs cut the marks into numbered zones. A zone's gate is the only run between it and
// those with lower numbers.
data Zones { of_mark: List<Size>, gates: List<Size?> }

// Explores each network from zone 0, and begins a new zone beyond each dangling run.
fn split_into_zones(survey: Survey, is_dangling: [Bool]) -> Zones {
  exits = loops.exits(survey)
  var zones = Zones { of_mark: List.filled(exits.size, 0), gates: [none] }
  var is_reached = List.filled(exits.size, false)
  for first in 0..exits.size {
    if is_reached[first] { continue }
    is_reached[first] = true
    var waiting: List<Size> = [first]
    while waiting.pop() is some(mark) {
      for step in exits[mark] {
        end = step.end(survey.runs)
        if is_reached[end] { continue }
        is_reached[end] = true
        waiting.push(end)
        if is_dangling[step.run] {
          zones.of_mark[end] = zones.gates.size
          zones.gates.push(step.run)
        } else {
          zones.of_mark[end] = zones.of_mark[mark]
        }
      }
    }
  }

  zones
}
