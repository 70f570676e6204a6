// What's left of a survey once one measurement is deleted, with its loops chosen afresh.
import ./basis
import ./loops { Loop }
import ./survey { Survey }
import ./tolerance { Tolerance, is_within, permits }

// `removed` is a position in the whole survey. The loops' steps are positions in `rest`.
pub data Remainder { removed: Size, rest: Survey, chosen: List<Loop> }

pub fn without(survey: Survey, removed: Size) -> Remainder {
  claim result.removed == removed
  claim result.rest.marks == survey.marks and result.rest.runs == survey.runs.without(removed)
  claim result.chosen == basis.shortest_loops(result.rest)

  rest = Survey { marks: survey.marks, runs: survey.runs[..removed] + survey.runs[removed + 1..] }
  Remainder { removed, rest, chosen: basis.shortest_loops(rest) }
}

// Whether every remaining loop is within its own allowance.
pub spec fn is_clear(left: Remainder, tolerance: Tolerance) -> Bool {
  every steps in left.chosen {
    permits(
      tolerance,
      steps.sum(step => loops.leveled(step, left.rest.runs)),
      steps.sum(step => loops.signed_rise(step, left.rest.runs)),
    )
  }
}

pub fn Remainder.passes(self, tolerance: Tolerance) -> Bool {
  claim result == is_clear(self, tolerance)

  for steps in @chosen {
    allowance = tolerance.allowance(loops.length(steps, @rest.runs))
    if not is_within(loops.misclosure(steps, @rest.runs), allowance) { return false }
  }

  true
}

// Whether the remaining loops do without all of these runs of the whole survey.
pub spec fn is_free_of(left: Remainder, runs: [Size]) -> Bool {
  every steps in left.chosen {
    every step in steps {
      every run in runs { run != step.run + Int(step.run >= left.removed) }
    }
  }
}

pub fn Remainder.avoids(self, runs: [Size]) -> Bool {
  claim result == is_free_of(self, runs)

  unwanted = Set.of(runs)
  @chosen.all(steps => steps.all(step => not unwanted.has(step.run + Int(step.run >= @removed))))
}
