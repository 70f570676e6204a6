import random
import ./findings
import ./model
import ./samples

fn suspects_of(rows: Str) -> List<Group> {
  findings.examine(samples.survey_from(rows), :flat(30)).suspects
}

test "a bad run between two loops is singled out" {
  expect suspects_of("A,B,0 B,C,0 C,D,0 D,A,0 A,C,0.02") == [[4]]
}

test "the runs that only the failing loop has are suspected together" {
  expect suspects_of("A,B,0.02 B,C,0 C,D,0 D,A,0 A,C,0 B,Gauge,1") == [[0, 1]]
}

test "runs that don't touch are together if every loop has both or neither" {
  expect suspects_of("A,B,0 A,B,0 B,C,0.02 C,D,0 C,D,0 D,A,0") == [[2, 5]]
}

test "a loop that only just fails can have several groups of suspects" {
  expect suspects_of("A,B,0.0035 B,C,0 C,D,0.002 D,A,0 A,C,0.0001") == [[0, 1]]
  expect suspects_of("A,B,0.0035 B,C,0 C,D,-0.002 D,A,0 A,C,0.0001") == [[0, 1], [4]]
}

test "a shared run isn't blamed for two loops that fail for different reasons" {
  expect suspects_of("A,B,0.02 B,C,0 C,D,0.05 D,A,0 A,C,0") == []
}

test "there's no suspect if all is well, or if two networks are both out" {
  expect suspects_of("A,B,0.003 A,B,0 B,C,7") == []
  expect suspects_of("A,B,0.02 A,B,0 C,D,0.02 C,D,0") == []
}

fn expect_model_suspects(survey: Survey, tolerance: Tolerance) {
  groups = findings.examine(survey, tolerance).suspects
  expected = model.suspects(survey.runs, tolerance)
  expect groups.flat_map(group => group).sorted() == expected

  all_loops = model.every_loop(survey.runs)
  for group in groups {
    for other in 0..survey.runs.size {
      expect group.has(other)
        == all_loops.all(set => model.has_run(set, other) == model.has_run(set, group[0]))
    }
  }
}

type SmallTolerance = Int where 0 <= it <= 6

test "the suspects are the lines whose deletion clears the survey" (
  sample: samples.Sample,
  tolerance: SmallTolerance,
) {
  expect_model_suspects(samples.survey_of(sample), :flat(tolerance))
}

// Generated samples are often too small to have loops that share runs.
test "the same holds for crowded surveys with a planted blunder" {
  var rng = random.new(1)
  for _ in 0..300 {
    sample = List.filled_by(10, _ => {
      samples.Measurement { from: rng.below(7), offset: 1 + rng.below(6), rise: rng.below(3) - 1 }
    })

    var survey = samples.survey_of(sample)
    survey.runs[rng.below(10)].rise += rng.below(9)
    expect_model_suspects(survey, :flat(3))
  }
}

test "the same holds when each loop has its own allowance" {
  var rng = random.new(2), with_suspects = 0
  for seed in 0..300 {
    survey = samples.with_lengths(samples.tangle(u64(seed), 6, 9), u64(seed))
    tolerance =
      Tolerance.per_root_km([1, 3, 6, 40][rng.below(4)], if seed % 3 == 0 { 2 } else { none })
    expect_model_suspects(survey, tolerance)
    with_suspects += Int(not findings.examine(survey, tolerance).suspects.is_empty())
  }

  expect with_suspects > 50
}

test "two loops that merge have the allowance of their new length" {
  suspects_at = ["0.0060", "0.0061"].map(rise => {
    rows = "A,B,0,0.01 B,C,0,0.5 C,A,0,0.5 B,D,0,0.625 D,A,{rise},0.625"
    findings.examine(samples.leveled_from(rows), :per_root_km(40, none)).suspects
  })

  expect suspects_at[0] == [[0], [3, 4]] and suspects_at[1] == [[3, 4]]
}

fn findings_of(rows: [Text], tolerance: Size) -> findings.Findings {
  findings.examine(samples.survey_from(rows.join(" ")), :flat(tolerance))
}

fn worst_error(rows: [Text]) -> Int {
  findings_of(rows, 0).closures.map(closure => Int(closure.error).abs()).max() else 0
}

// Deletes each line in turn, and reads the file again, as a crew would. That takes none of the
// shortcuts that `find` does. Every tolerance that could change the answer is tried.
fn expect_suspects_as_by_rerun(rows: [Text]) -> List<List<Group>> {
  worst_without = List.filled_by(rows.size, at => worst_error(rows[..at] + rows[at + 1..]))
  List.filled_by(worst_error(rows), tolerance => {
    groups = findings_of(rows, tolerance).suspects
    named = groups.flat_map(group => group)
    for at in 0..rows.size {
      expect named.count(run => run == at) == Int(worst_without[at] <= tolerance)
    }

    groups
  })
}

test "in a larger survey, the suspects are the lines whose deletion passes a rerun" (seed: u64) {
  _ = expect_suspects_as_by_rerun(samples.traverse_rows(seed, 12, 22))
}

test "the same holds for surveys of about 200 lines" {
  answers = List
    .filled_by(4, seed => samples.traverse_rows(u64(seed), 60, 100))
    .flat_map(rows => expect_suspects_as_by_rerun(rows))

  // These have to be hard cases, or the test would show little.
  expect answers.any(groups => groups.is_empty())
  expect answers.any(groups => groups.size > 1)
  expect answers.any(groups => groups.any(group => group.size > 2))
}

test "the same holds for a mesh in no order, where many loops are equally short" (seed: u64) {
  var rng = random.new(seed), rows = List<Text>()
  for (from, to) in samples.mesh(5) {
    if rng.below(8) > 0 { rows.push("{from},{to},0.000{rng.below(3)}") }
  }

  rows.push("0-0,4-4,0.0015")
  rng.shuffle(edit rows)
  _ = expect_suspects_as_by_rerun(rows)
}

fn examine_leveled(rows: [Text], tolerance: Tolerance) -> findings.Findings {
  findings.examine(samples.leveled_from(rows.join(" ")), tolerance)
}

test "with lengths too, the suspects are the lines whose deletion passes a rerun" (seed: u64) {
  var rng = random.new(seed)
  rows = samples.traverse_rows(seed, 10, 16)
    .map(row => "{row},{["0.02", "0.3", "0.32", "2"][rng.below(4)]}")
  tolerance = Tolerance.per_root_km(2 + rng.below(5), if rng.below(2) == 0 { 3 } else { none })
  found = examine_leveled(rows, tolerance)
  for at in 0..rows.size {
    clears = examine_leveled(rows[..at] + rows[at + 1..], tolerance).failing_count() == 0
    expect found.suspects.count(group => group.has(at)) == Int(found.failing_count() > 0 and clears)
  }
}
