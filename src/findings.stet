// What a survey's loops say about its measurements.
import ./basis
import ./dangling
import ./independence
import ./loops { Loop }
import ./remainder
import ./survey { Survey }
import ./suspects
import ./tolerance { Allowance, Tolerance, is_within, permits }

part proofs/findings

// A loop with its length in meters, and its error and allowance in tenths of a millimeter.
pub data Closure { steps: Loop, length: Int, error: i128, allowance: Allowance, passes: Bool }

pub data Findings {
  tolerance: Tolerance,
  network_count: Size,

  // The loop with the most runs is first.
  closures: List<Closure>,

  // For each run, the positions in `closures` of the loops that it's on.
  loops_of_run: List<Set<Size>>,
  suspects: List<suspects.Group>,
}

pub fn examine(survey: Survey, tolerance: Tolerance) -> Findings {
  // The tolerance that's reported is the one that the loops are judged by.
  claim result.tolerance == tolerance
  claim result.closures.map(closure => closure.steps) == basis.shortest_loops(survey)
  claim every closure in result.closures { is_exact(closure, survey, tolerance) }
  claim every closure in result.closures { loops.forms_loop(closure.steps, survey.runs) }
  claim independence.are_independent(result.closures.map(closure => closure.steps))
  claim result.closures.size == survey.runs.size - survey.marks.size + result.network_count
  claim every run in 0..survey.runs.size {
    result.is_dangling(run) == every closure in result.closures { not is_on(run, closure) }
  }

  // No loop at all could check a dangling run, whether it was chosen or not.
  claim every steps: Loop {
    if loops.forms_loop(steps, survey.runs) {
      every step in steps { not result.is_dangling(step.run) }
    }
  }

  // Two runs are in one group of suspects exactly when no loop tells them apart.
  claim every group in result.suspects {
    every run in group {
      every other in 0..survey.runs.size {
        group.has(other) == are_alike(run, other, result.closures)
      }
    }
  }

  // Nobody is blamed when all is well, or for a loop that they had no part in.
  claim if result.closures.all(closure => closure.passes) { result.suspects.is_empty() }
  claim every group in result.suspects {
    every run in group {
      every closure in result.closures { closure.passes or is_on(run, closure) }
    }
  }

  // Deleting a group's first line leaves loops that are all within tolerance, and that use none of
  // the group's other runs either.
  claim every group in result.suspects {
    group.size > 0
      and remainder.is_clear(remainder.without(survey, group[0]), tolerance)
      and remainder.is_free_of(remainder.without(survey, group[0]), group)
  }

  // A run that's on every failing loop, and whose deletion clears the survey, is never passed over.
  // The first of several that are alike is tried for them all.
  claim every run in 0..survey.runs.size {
    if is_worth_trying(run, result.closures)
        and remainder.is_clear(remainder.without(survey, run), tolerance) {
      any group in result.suspects { group.has(run) }
    }
  }

  claim suspects.are_in_order(result.suspects)

  closures = close_loops(survey, tolerance)
  network_count = loops.count_networks(survey)
  loops_of_run = index_by_run(closures, survey.runs.size)
  if not dangling.are_on_no_loop(survey, loops_of_run.map(found => found.is_empty())) {
    panic("a run that's on no chosen loop is on no loop at all")
  }

  failing = failing_loops(closures)
  groups = suspects.find(survey, tolerance, loops_of_run, failing)
  proof index_agrees(loops_of_run, failing, closures)
  Findings { tolerance, network_count, closures, loops_of_run, suspects: groups }
}

// What the claims above call clear is what examining the remaining runs would say. Reading the file
// again could also renumber the marks, and it's only tested that this changes nothing.
pub proof fn clear_means_a_rerun_passes(survey: Survey, run: Size, tolerance: Tolerance) {
  claim if remainder.without(survey, run) returns left
      and examine(left.rest, tolerance) returns rerun {
    remainder.is_clear(left, tolerance) == rerun.closures.all(closure => closure.passes)
  }
}

// A crew is never sent back over faultless work, however strict the tolerance.
pub proof fn faultless_survey_passes(survey: Survey, heights: [Int], tolerance: Tolerance) {
  require every run in survey.runs { loops.is_faultless(run, heights) }
  claim if examine(survey, tolerance) returns found {
    found.suspects.is_empty()
      and every closure in found.closures { closure.error == 0 and closure.passes }
  }

  if examine(survey, tolerance) returns found {
    prove every closure in found.closures { closure.error == 0 and closure.passes } by {
      loops.rises_telescope(closure.steps, survey.runs, heights, closure.steps.size)
    }
  }
}

// Whether nothing checks this run.
pub fn Findings.is_dangling(self, run: Size) -> Bool { @loops_of_run[run].is_empty() }

pub fn Findings.dangling_count(self) -> Size { @loops_of_run.count(found => found.is_empty()) }

pub fn Findings.failing_count(self) -> Size { @closures.count(closure => not closure.passes) }

pub fn Findings.suspect_count(self) -> Size { @suspects.sum(group => group.size) }

spec fn is_exact(closure: Closure, survey: Survey, tolerance: Tolerance) -> Bool {
  closure.length == closure.steps.sum(step => loops.leveled(step, survey.runs))
    and closure.error == closure.steps.sum(step => loops.signed_rise(step, survey.runs))
    and closure.passes == permits(tolerance, closure.length, closure.error)
    and closure.passes == (-closure.allowance <= closure.error <= closure.allowance)
    and permits(tolerance, closure.length, closure.allowance)
    and not permits(tolerance, closure.length, closure.allowance + 1)
}

spec fn is_on(run: Int, closure: Closure) -> Bool {
  any step in closure.steps { step.run == run }
}

pub spec fn are_alike(run: Int, other: Int, closures: [Closure]) -> Bool {
  every closure in closures { is_on(run, closure) == is_on(other, closure) }
}

spec fn is_worth_trying(run: Int, closures: [Closure]) -> Bool {
  any closure in closures { not closure.passes }
    and every closure in closures { closure.passes or is_on(run, closure) }
    and every earlier in 0..run { not are_alike(run, earlier, closures) }
}

fn close_loops(survey: Survey, tolerance: Tolerance) -> List<Closure> {
  claim every closure in result { loops.forms_loop(closure.steps, survey.runs) }
  claim result.map(closure => closure.steps) == basis.shortest_loops(survey)
  claim every closure in result { is_exact(closure, survey, tolerance) }

  var closures = List<Closure>()
  for steps in take basis.shortest_loops(survey) {
    error = loops.misclosure(steps, survey.runs)
    length = loops.length(steps, survey.runs)
    allowance = tolerance.allowance(length)
    closures.push(Closure { steps, length, error, allowance, passes: is_within(error, allowance) })
  }

  closures
}

fn failing_loops(closures: [Closure]) -> Set<Size> {
  claim are_failing(result, closures)
  claim result.is_empty() == closures.all(closure => closure.passes)

  var failing = Set<Size>()
  for at, closure in closures {
    if not closure.passes { failing.add(at) }
  }

  failing
}

fn index_by_run(closures: [Closure], run_count: Size) -> List<Set<Size>> {
  claim result.size == run_count
  claim every run in 0..run_count { are_loops_of(run, result[run], closures) }

  var by_run = List.filled(run_count, Set<Size>())
  for at, closure in closures { add_loop(edit by_run, closure, at) }

  by_run
}

fn add_loop(edit by_run: List<Set<Size>>, closure: Closure, position: Size) {
  claim by_run.size == (old by_run).size
  claim every run in 0..by_run.size {
    every at: Size {
      by_run[run].has(at) == ((old by_run)[run].has(at) or (at == position and is_on(run, closure)))
    }
  }

  for done, step in closure.steps {
    invariant every run in 0..by_run.size {
      every at: Size {
        by_run[run].has(at)
          == ((old by_run)[run].has(at)
            or (at == position and any earlier in closure.steps[..done] { earlier.run == run }))
      }
    }

    by_run[step.run].add(position)
  }
}
