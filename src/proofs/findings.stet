// What the sets of loops that `examine` works with say about the loops themselves.
part of findings

spec fn are_loops_of(run: Int, positions: Set<Size>, closures: [Closure]) -> Bool {
  every at: Size {
    positions.has(at) == (at < closures.size and is_on(run, closures[at]))
  }
}

spec fn are_failing(positions: Set<Size>, closures: [Closure]) -> Bool {
  every at: Size {
    positions.has(at) == (at < closures.size and not closures[at].passes)
  }
}

proof fn index_agrees(by_run: [Set<Size>], failing: Set<Size>, closures: [Closure]) {
  require closures.size <= 1 << 48 and are_failing(failing, closures)
  require every run in 0..by_run.size { are_loops_of(run, by_run[run], closures) }
  claim every run in 0..by_run.size {
    by_run[run].is_empty() == every closure in closures { not is_on(run, closure) }
  }

  claim every run in 0..by_run.size {
    every other in 0..by_run.size {
      (by_run[other] == by_run[run]) == are_alike(run, other, closures)
    }
  } by {
    same_loops_are_alike(run, other, by_run[run], by_run[other], closures)
  }

  claim every run in 0..by_run.size {
    if is_worth_trying(run, closures) { suspects.is_candidate(run, by_run, failing) }
  }
}

proof fn same_loops_are_alike(
  run: Int,
  other: Int,
  ours: Set<Size>,
  theirs: Set<Size>,
  closures: [Closure],
) {
  require are_loops_of(run, ours, closures) and are_loops_of(other, theirs, closures)
  require closures.size <= 1 << 48
  claim (theirs == ours) == are_alike(run, other, closures)
}
