// Narrows down which measurement is the bad one.
import ./basis
import ./loops { Tolerance }
import ./survey { Survey }

// Runs that are on exactly the same loops, so that no loop can tell them apart.
pub type Group = List<Size>

// Returns the runs whose removal alone would leave every loop within tolerance, in the file's
// order. `loops_of_run` has the loops that each run is on, and `failing` those that are out.
pub fn find(
  survey: Survey,
  tolerance: Tolerance,
  loops_of_run: [Set<Size>],
  failing: Set<Size>,
) -> List<Group> {
  claim if failing.is_empty() { result.is_empty() }
  claim every group in result { is_whole(group, loops_of_run, failing) }

  var groups = List<Group>(), judged = Set<Size>()
  if failing.is_empty() { return groups }
  for run, own_loops in loops_of_run {
    invariant every group in groups { is_whole(group, loops_of_run, failing) }

    // A failing loop that avoids the run would still be chosen without it.
    if judged.has(run) or not own_loops.has_all(failing) { continue }

    // Removing one run of a group leaves the others dangling, so one verdict serves for all.
    group = runs_on_exactly(own_loops, loops_of_run)
    judged.extend(group)
    if passes_without(survey, run, tolerance) { groups.push(group) }
  }

  groups
}

// Whether the group's runs are on all the failing loops, and it has every run that's like them.
pub spec fn is_whole(group: [Size], loops_of_run: [Set<Size>], failing: Set<Size>) -> Bool {
  every run in group {
    run < loops_of_run.size
      and loops_of_run[run].has_all(failing)
      and every other in 0..loops_of_run.size {
        group.has(other) == (loops_of_run[other] == loops_of_run[run])
      }
  }
}

fn runs_on_exactly(wanted: Set<Size>, loops_of_run: [Set<Size>]) -> Group {
  claim every run: Size {
    result.has(run) == (run < loops_of_run.size and loops_of_run[run] == wanted)
  }

  var group = List<Size>()
  for run, own_loops in loops_of_run {
    if own_loops == wanted { group.push(run) }
  }

  group
}

fn passes_without(survey: Survey, removed: Size, tolerance: Tolerance) -> Bool {
  rest = Survey { marks: survey.marks, runs: survey.runs[..removed] + survey.runs[removed + 1..] }
  basis.shortest_loops(rest).all(steps => {
    loops.is_within(loops.misclosure(steps, rest.runs), tolerance)
  })
}
