// Checks that loops are independent, trusting nothing of the search that chose them.
import ./loops { Loop, Step }

part proofs/independence

// No loop can be made from the others: whichever loops are picked, some run is on an odd number of
// them, so they can't cancel out in whichever directions they're walked.
pub spec fn are_independent(chosen: [Loop]) -> Bool {
  every picked: List<Size> {
    if is_selection(picked, chosen.size) { leaves_a_run(picked, chosen) }
  }
}

spec fn is_selection(picked: [Size], count: Int) -> Bool {
  picked.size > 0 and every at in picked { at < count and picked.count_of(at) == 1 }
}

spec fn leaves_a_run(picked: [Size], chosen: [Loop]) -> Bool {
  any run: Size { picked.sum(at => times_on(run, at, chosen)) % 2 != 0 }
}

// How often the loop at this position goes along a run.
spec fn times_on(run: Int, at: Int, chosen: [Loop]) -> Int {
  steps = chosen.get(at) else return 0
  steps.count(step => step.run == run)
}

// Shows that a loop isn't made from those that were chosen on earlier turns: it has an odd number
// of these runs, and each of them has an even number.
pub data Witness { turn: Size, runs: List<Size> }

// Whether the witnesses, one for each loop, are all right.
pub fn is_shown(chosen: [Loop], witnesses: [Witness], run_count: Size) -> Bool {
  claim if result { are_independent(chosen) }

  if witnesses.size != chosen.size { return false }
  by_run = positions_by_run(chosen, run_count)
  for at, witness in witnesses {
    invariant every done in 0..at { is_right(done, chosen, witnesses) }

    odd = odd_loops(witness.runs, by_run)
    if not odd.has(at) { return false }
    if odd.any(other => other != at and witnesses[other].turn <= witness.turn) { return false }
    prove every other in 0..chosen.size {
      odd.has(other) == (runs_shared(witness.runs, other, chosen) % 2 == 1)
    } by {
      sum_same(
        witness.runs,
        run => times_listed(run, other, by_run),
        run => times_on(run, other, chosen),
      )
    }

    prove is_right(at, chosen, witnesses)
  }

  prove every picked: List<Size> {
    if is_selection(picked, chosen.size) { leaves_a_run(picked, chosen) }
  } by {
    latest_pick_is_left(picked, chosen, witnesses)
  }

  true
}

spec fn runs_shared(runs: [Size], at: Int, chosen: [Loop]) -> Int {
  runs.sum(run => times_on(run, at, chosen))
}

spec fn is_right(at: Int, chosen: [Loop], witnesses: [Witness]) -> Bool {
  witness = witnesses.get(at) else return false
  every other in 0..witnesses.size {
    if witnesses[other].turn <= witness.turn {
      runs_shared(witness.runs, other, chosen) % 2 == if other == at { 1 } else { 0 }
    }
  }
}

spec fn times_listed(run: Int, at: Size, by_run: [List<Size>]) -> Int {
  positions = by_run.get(run) else return 0
  positions.count_of(at)
}

// For each run, the positions of the loops that go along it.
fn positions_by_run(chosen: [Loop], run_count: Size) -> List<List<Size>> {
  claim every run: Size {
    every at: Size { times_listed(run, at, result) == times_on(run, at, chosen) }
  }

  var by_run = List.filled(run_count, List<Size>())
  for position, steps in chosen {
    invariant every run: Size {
      every at: Size {
        times_listed(run, at, by_run) == if at < position { times_on(run, at, chosen) } else { 0 }
      }
    }

    list_loop(edit by_run, steps, position)
  }

  by_run
}

fn list_loop(edit by_run: List<List<Size>>, steps: [Step], position: Size) {
  claim every run: Size {
    every at: Size {
      times_listed(run, at, by_run)
        == times_listed(run, at, old by_run)
          + if at == position { steps.count(step => step.run == run) } else { 0 }
    }
  }

  for step in steps { by_run[step.run].push(position) }
}

// The positions of the loops that have an odd number of these runs.
fn odd_loops(runs: [Size], by_run: [List<Size>]) -> Set<Size> {
  claim every at: Size {
    result.has(at) == (runs.sum(run => times_listed(run, at, by_run)) % 2 == 1)
  }

  var odd = Set<Size>()
  for run in runs { toggle_each(edit odd, by_run[run]) }

  odd
}

fn toggle_each(edit odd: Set<Size>, positions: [Size]) {
  claim every at: Size {
    (odd.has(at) != (old odd).has(at)) == (positions.count_of(at) % 2 == 1)
  }

  for done, position in positions {
    invariant every at: Size {
      (odd.has(at) != (old odd).has(at)) == (positions[..done].count_of(at) % 2 == 1)
    }

    if not odd.add(position) { _ = odd.swap_remove(position) }
  }
}
