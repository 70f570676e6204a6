import ./model
import ./samples

test "each loop has its error and its verdict" {
  findings = examine(samples.survey_from("A,B,1 B,C,0.5 A,C,1.496 C,A,-1.499"), :flat(30))
  expect findings.closures.map(closure => (closure.error, closure.passes))
    == [(i128(40), false), (i128(-30), true)]
  expect findings.failing_count() == 1
}

test "a spur and the only link between two loops both dangle" {
  survey = samples.survey_from("A,B,0 A,B,0 B,C,0 C,D,0 C,D,0 D,Gauge,0 X,Y,0")
  findings = examine(survey, :flat(0))
  expect findings.network_count == 2 and findings.closures.size == 2
  expect List.filled_by(7, run => findings.is_dangling(run))
    == [false, false, true, false, false, true, true]
  expect findings.dangling_count() == 3
}

test "a run dangles exactly when no loop at all goes through it" (sample: samples.Sample) {
  survey = samples.survey_of(sample)
  findings = examine(survey, :flat(0))
  all_loops = model.every_loop(survey.runs)
  expect findings.network_count == model.network_count(survey)
  for run in 0..survey.runs.size {
    expect findings.is_dangling(run) == not all_loops.any(set => model.has_run(set, run))
  }
}

test "each loop has its own length and allowance" (
  sample: samples.Sample,
  seed: u64,
  tolerance: Tolerance,
) {
  survey = samples.with_lengths(samples.survey_of(sample), seed)
  for closure in examine(survey, tolerance).closures {
    expect closure.length == model.length_of(survey.runs, closure.steps.sum(step => 1 << step.run))
    expect closure.allowance == model.allowance(tolerance, closure.length)
    expect closure.passes == (closure.error.abs() <= closure.allowance)
  }
}
