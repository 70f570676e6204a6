// Narrows down which measurement is the bad one.
import ./remainder { is_clear, is_free_of, without }
import ./survey { Survey }
import ./tolerance { Tolerance }

// Runs that are on exactly the same loops, so that no loop can tell them apart.
pub type Group = List<Size>

// Returns the runs whose removal alone would leave every loop within tolerance, in the file's
// order. `loops_of_run` has the loops that each run is on, and `failing` those that are out.
pub fn find(
  survey: Survey,
  tolerance: Tolerance,
  loops_of_run: [Set<Size>],
  failing: Set<Size>,
) -> List<Group> {
  claim if failing.is_empty() { result.is_empty() }
  claim every group in result { is_whole(group, loops_of_run, failing) }
  claim every group in result { is_led_by_first(group, loops_of_run) }
  claim are_in_order(result)
  claim every group in result {
    is_clear(without(survey, group[0]), tolerance) and is_free_of(without(survey, group[0]), group)
  }

  claim every run in 0..loops_of_run.size {
    if is_candidate(run, loops_of_run, failing) and is_clear(without(survey, run), tolerance) {
      any group in result { group.has(run) }
    }
  }

  var groups = List<Group>(), judged = Set<Size>()
  if failing.is_empty() { return groups }
  for run, own_loops in loops_of_run {
    invariant every group in groups { is_whole(group, loops_of_run, failing) }
    invariant every group in groups { is_led_by_first(group, loops_of_run) and group[0] < run }
    invariant are_in_order(groups)
    invariant every group in groups {
      is_clear(without(survey, group[0]), tolerance)
        and is_free_of(without(survey, group[0]), group)
    }

    invariant every done in 0..run {
      if is_candidate(done, loops_of_run, failing) and is_clear(without(survey, done), tolerance) {
        any group in groups { group.has(done) }
      }
    }

    invariant every other in 0..loops_of_run.size {
      judged.has(other)
        == (loops_of_run[other].has_all(failing)
          and any done in 0..run { loops_of_run[done] == loops_of_run[other] })
    }

    // A failing loop that avoids the run would still be chosen without it.
    if judged.has(run) or not own_loops.has_all(failing) { continue }

    // Removing one run of a group leaves the others dangling, so one verdict serves for all.
    group = runs_on_exactly(own_loops, loops_of_run)
    judged.extend(group)
    left = without(survey, run)
    if not left.avoids(group) {
      panic("the rest of a group dangles once one of it is removed")
    }

    if left.passes(tolerance) { groups.push(group) }
  }

  groups
}

// Whether the group's runs are on all the failing loops, and it has every run that's like them.
pub spec fn is_whole(group: [Size], loops_of_run: [Set<Size>], failing: Set<Size>) -> Bool {
  every run in group {
    run < loops_of_run.size
      and loops_of_run[run].has_all(failing)
      and every other in 0..loops_of_run.size {
        group.has(other) == (loops_of_run[other] == loops_of_run[run])
      }
  }
}

// Whether no earlier run is on the same loops as this one.
pub spec fn is_first(run: Int, loops_of_run: [Set<Size>]) -> Bool {
  0 <= run < loops_of_run.size
    and every earlier in 0..run { loops_of_run[earlier] != loops_of_run[run] }
}

pub spec fn is_led_by_first(group: [Size], loops_of_run: [Set<Size>]) -> Bool {
  group.size > 0 and is_first(group[0], loops_of_run)
}

pub spec fn is_candidate(run: Int, loops_of_run: [Set<Size>], failing: Set<Size>) -> Bool {
  not failing.is_empty() and is_first(run, loops_of_run) and loops_of_run[run].has_all(failing)
}

// Whether the groups, and the runs in each, are in the file's order, with none twice.
pub spec fn are_in_order(groups: [Group]) -> Bool {
  every group in groups { group.size > 0 and is_rising(group) }
    and every at in 1..groups.size { groups[at - 1][0] < groups[at][0] }
}

spec fn is_rising(runs: [Size]) -> Bool {
  every later in 0..runs.size {
    every earlier in 0..later { runs[earlier] < runs[later] }
  }
}

fn runs_on_exactly(wanted: Set<Size>, loops_of_run: [Set<Size>]) -> Group {
  claim every run: Size {
    result.has(run) == (run < loops_of_run.size and loops_of_run[run] == wanted)
  }

  claim is_rising(result)

  var group = List<Size>()
  for run, own_loops in loops_of_run {
    if own_loops == wanted { group.push(run) }
  }

  group
}
