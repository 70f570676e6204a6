fn loop_of(runs: [Size]) -> Loop { runs.map(run => Step { run, is_forward: true }) }

fn is_shown_by(chosen: [List<Size>], witnesses: [List<Size>]) -> Bool {
  in_turn = List.filled_by(witnesses.size, turn => Witness { turn, runs: witnesses[turn] })
  is_shown(chosen.map(runs => loop_of(runs)), in_turn, 4)
}

test "independent loops are accepted, with the right witnesses only" {
  expect is_shown_by([], [])
  expect is_shown_by([[0, 1], [0, 2]], [[1], [2]])
  expect is_shown_by([[0, 1], [0, 2]], [[0], [0, 1]])
  expect not is_shown_by([[0, 1], [0, 2]], [[1], [0]])
  expect not is_shown_by([[0, 1], [0, 2]], [[1], [3]])
  expect not is_shown_by([[0, 1], [0, 2]], [[1]])
}

fn runs_in(set: Int) -> List<Size> { [Size(0), 1, 2].filter(run => ((set >> run) & 1) == 1) }

test "no witnesses excuse a loop that's chosen twice, or one that two others add up to" {
  for a in 0..8 {
    for b in 0..8 {
      expect not is_shown_by([[0, 1], [1, 0]], [runs_in(a), runs_in(b)])
      for c in 0..8 {
        expect not is_shown_by([[0, 1], [0, 2], [1, 2]], [runs_in(a), runs_in(b), runs_in(c)])
      }
    }
  }
}

test "a loop that's chosen twice can't claim the same turn" {
  witness = Witness { turn: 0, runs: [0] }
  expect not is_shown([loop_of([0, 1]), loop_of([0, 1])], [witness, witness], 2)
}
