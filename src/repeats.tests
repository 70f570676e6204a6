import ./findings
import ./samples

test "runs between the same two marks are repeats, whichever way they were measured" {
  runs = samples.survey_from("A,B,0 B,C,0 B,A,0 C,A,0 A,B,0 C,D,0 C,D,0").runs
  expect among(runs) == Set.of([Size(0), 2, 4, 5, 6])
}

fn runs_in_pairs(found: findings.Findings) -> Set<Size> {
  pairs = found.closures.filter(closure => is_pair(closure.steps))
  Set.of(pairs.flat_map(closure => closure.steps.map(step => step.run)))
}

test "without lengths, the repeats are the runs that are in pairs" (sample: samples.Sample) {
  measured = samples.survey_of(sample)
  expect among(measured.runs) == runs_in_pairs(findings.examine(measured, :flat(0)))
}

test "long repeats beside a short way around are in no pair" {
  measured = samples.leveled_from("A,B,0,1 B,C,0,1 A,C,0,3 A,C,0,3")
  expect among(measured.runs) == Set.of([Size(2), 3])
  expect runs_in_pairs(findings.examine(measured, :per_root_km(40, none))).is_empty()
}
