import ./model
import ./samples

fn run_set(steps: [Step]) -> Int { steps.sum(step => 1 << step.run) }

fn runs_of_loops(rows: Str) -> List<List<Size>> {
  shortest_loops(samples.survey_from(rows)).map(steps => steps.map(step => step.run))
}

test "the loops are those that trying every set of runs would choose" (sample: samples.Sample) {
  survey = samples.survey_of(sample)
  chosen = shortest_loops(survey)
  expect chosen.map(steps => run_set(steps)).sorted() == model.short_loops(survey.runs).sorted()
  expect chosen.map(steps => -steps.size).is_sorted()
  for steps in chosen {
    expect loops.is_closed(steps, survey.runs)
    expect model.error_around(survey.runs, run_set(steps))
      == Int(loops.misclosure(steps, survey.runs))
  }
}

test "the same holds for up to 60 runs, with long loops and many ties" (seed: u64) {
  for (junction_count, link_count) in [(5, 11), (10, 18), (16, 20)] {
    survey = samples.survey_from(samples.traverse_rows(seed, junction_count, link_count).join(" "))
    chosen = shortest_loops(survey)
    expect chosen.map(steps => run_set(steps)).sorted()
      == model.short_loops_by_walking(survey.runs).sorted()
    expect loops.count_networks(survey) == model.network_count(survey)
    for steps in chosen {
      expect model.error_around(survey.runs, run_set(steps))
        == Int(loops.misclosure(steps, survey.runs))
    }
  }
}

test "the same holds where every mark is a junction" (seed: u64) {
  survey = samples.tangle(seed, 14, 24)
  expect shortest_loops(survey).map(steps => run_set(steps)).sorted()
    == model.short_loops_by_walking(survey.runs).sorted()
}

test "with lengths, the loops are the shortest by distance, and most runs come first" (
  sample: samples.Sample,
  seed: u64,
) {
  traverse = samples.survey_from(samples.traverse_rows(seed, 10, 18).join(" "))
  for plain in [
    samples.survey_of(sample),
    samples.tangle(seed, 5, 12),
    samples.tangle(seed, 12, 21),
    traverse,
  ] {
    survey = samples.with_lengths(plain, seed)
    chosen = shortest_loops(survey)
    expect chosen.map(steps => run_set(steps)).sorted()
      == model.short_loops_by_walking(survey.runs).sorted()
    expect chosen.map(steps => -steps.size).is_sorted()
    for steps in chosen {
      expect model.error_around(survey.runs, run_set(steps))
        == Int(loops.misclosure(steps, survey.runs))
    }
  }
}

fn sets_by_length(rows: Str) -> List<Int> {
  shortest_loops(samples.leveled_from(rows)).map(steps => run_set(steps))
}

test "a tie in length goes to the fewest runs, and then to the earliest lines" {
  expect sets_by_length("A,B,0,1 B,C,0,1 A,C,0,2 A,C,0,3") == [0b0111, 0b1100]
  expect sets_by_length("A,B,0,1 B,C,0,1 A,C,0,2.001 A,C,0,3") == [0b0111, 0b1011]
  expect sets_by_length("A,B,0,2 A,B,0,1 A,B,0,1") == [0b011, 0b110]
}

test "a tie across a ring makes two short loops, and not the ring" {
  expect runs_of_loops("A,B,0 B,C,0 C,D,0 D,E,0 E,A,0 A,C,0") == [[2, 3, 4, 5], [0, 1, 5]]
}

test "repeats of a measurement are each compared with the first" {
  expect runs_of_loops("A,B,0 B,A,0 A,B,0") == [[0, 1], [0, 2]]
}

test "a chain has no loops" { expect runs_of_loops("A,B,0 B,C,0 D,E,0") == [] }

test "a grid's loops are its squares, and the way around its hole" {
  hole = "3-3 3-4 3-5 4-3 4-4 4-5 5-3 5-4 5-5"
  pairs = samples.mesh(9).filter(((from, to)) => not hole.contains(from) and not hole.contains(to))
  expect shortest_loops(samples.flat(pairs)).map(steps => steps.size) == [16] + List.filled(48, 4)
}
