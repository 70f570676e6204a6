// Slow, obvious answers about a survey, written from the spec. A set of runs is an Int with a bit
// for each.
import ./samples
import ./survey { Run, Survey }
import ./tolerance { Tolerance }

pub fn has_run(set: Int, run: Int) -> Bool { ((set >> run) & 1) == 1 }

// Walks the set from its earliest run, forward. Returns the total rise if the set is one loop.
pub fn error_around(runs: [Run], set: Int) -> Int? {
  var left = List<Run>()
  for at, run in runs {
    if has_run(set, at) { left.push(run) }
  }

  start = (try left.first()).from
  var mark = start, total = 0, visited = Set<Int>()
  while not left.is_empty() {
    if visited.has(mark) { return none }
    visited.add(mark)
    run = left.remove(try left.find_where(each => each.from == mark or each.to == mark))
    total += if run.from == mark { run.rise } else { -run.rise }
    mark = if run.from == mark { run.to } else { run.from }
  }

  if mark == start { total } else { none }
}

pub fn every_loop(runs: [Run]) -> List<Int> {
  List.filled_by(1 << runs.size, set => set).filter(set => error_around(runs, set) is not none)
}

pub fn length_of(runs: [Run], set: Int) -> Int {
  var total = 0
  for at, run in runs {
    if has_run(set, at) { total += run.length }
  }

  total
}

// Takes every loop that those before it don't add up to, by length, then runs, then earlier lines.
pub fn short_loops(runs: [Run]) -> List<Int> {
  var chosen = List<Int>(), sums = Set.of([0])
  for set in every_loop(runs).sorted_by(set => (length_of(runs, set), u64(set).count_ones())) {
    if sums.has(set) { continue }
    chosen.push(set)
    sums.extend(sums.keys().map(sum => sum ^ set))
  }

  chosen
}

// The same as `short_loops`, for up to 62 runs, by walking every path and not trying every set.
pub fn short_loops_by_walking(runs: [Run]) -> List<Int> {
  var found = List<Int>()
  for at, run in runs { walk_on(runs[..at], [run.from, run.to], 1 << at, edit found) }

  // Each of `reduced` has a latest run that none of those after it has.
  var chosen = List<Int>(), reduced = List<Int>()
  for set in found.sorted_by(set => (length_of(runs, set), u64(set).count_ones(), set)) {
    var left = set
    for other in reduced { left = min(left, left ^ other) }
    if left == 0 { continue }
    chosen.push(set)
    reduced.push(left)
  }

  chosen
}

// Finds every way back from the end of a path to its start.
fn walk_on(runs: [Run], path: [Size], set: Int, edit found: List<Int>) {
  mark = path[path.size - 1]
  for at, run in runs {
    if run.from != mark and run.to != mark { continue }
    next = if run.from == mark { run.to } else { run.from }
    if next == path[0] { found.push(set | (1 << at)) }
    if not path.has(next) { walk_on(runs, path + [next], set | (1 << at), edit found) }
  }
}

test "the two models of the short loops agree" (sample: samples.Sample, seed: u64) {
  plain = samples.survey_of(sample)
  for runs in [plain.runs, samples.with_lengths(plain, seed).runs] {
    expect short_loops_by_walking(runs) == short_loops(runs)
  }
}

pub fn network_count(survey: Survey) -> Int {
  var names = List.filled_by(survey.marks.size, mark => mark)
  for run in survey.runs {
    (kept, dropped) = (names[run.from], names[run.to])
    names = names.map(name => if name == dropped { kept } else { name })
  }

  Set.of(names).size
}

// Counts up to the root, a tenth of a millimeter at a time.
pub fn allowance(tolerance: Tolerance, meters: Int) -> Int {
  match tolerance {
    :flat(most) => most
    :per_root_km(rate, least) => {
      var tenths = 0
      while (tenths + 1).pow(2) * 1000 <= rate.pow(2) * meters { tenths += 1 }
      max(tenths, least else 0)
    }
  }
}

fn all_pass(runs: [Run], tolerance: Tolerance) -> Bool {
  short_loops(runs).all(set => {
    error_around(runs, set) is some(error)
      and error.abs() <= allowance(tolerance, length_of(runs, set))
  })
}

pub fn suspects(runs: [Run], tolerance: Tolerance) -> List<Size> {
  var found = List<Size>()
  if all_pass(runs, tolerance) { return found }
  for at in 0..runs.size {
    if all_pass(runs[..at] + runs[at + 1..], tolerance) { found.push(at) }
  }

  found
}
