// Small generated surveys, and slow, obvious answers about them, written from the spec. A set of
// runs is an Int with a bit for each.
import random
import ./survey { Run, Survey }

// Few marks and small rises make repeats, ties and errors at the tolerance common.
type Mark = Int where 0 <= it <= 6
type Offset = Int where 1 <= it <= 6
type Rise = Int where -4 <= it <= 4
pub data Measurement { from: Mark, offset: Offset, rise: Rise }
pub type Sample = List<Measurement> where it.size <= 11

pub fn survey_of(sample: Sample) -> Survey {
  var runs = List<Run>()
  for at, each in sample {
    to = (each.from + each.offset) % 7
    runs.push(Run { from: each.from, to, rise: each.rise, line: at + 2 })
  }

  Survey { marks: List.filled_by(7, mark => "M{mark}"), runs }
}

// A generated Sample is often too small to have loops that share runs. This has about this many
// marks, and exactly this many runs, with small errors and one that may be a blunder.
pub fn tangle(seed: u64, mark_count: Size, run_count: Size) -> Survey {
  var rng = random.new(seed)
  blunder = rng.below(run_count)
  rows = List.filled_by(run_count, at => {
    from = rng.below(mark_count)
    to = (from + 1 + rng.below(mark_count - 1)) % mark_count
    error = rng.below(3) - 1 + if at == blunder { rng.below(12) } else { 0 }
    "{mark_name(from)},{mark_name(to)},{survey.Meters.units(1000 * (to - from) + error)}"
  })

  survey.parse("from,to,rise_m\n{rows.join("\n")}")
}

// A long name reaches toward other marks in the picture.
fn mark_name(mark: Int) -> Text {
  if mark % 3 == 0 { "M{mark}" } else { "Old Harbor Wall {mark}" }
}

// Reads rows such as "A,B,1.5", with spaces between them.
pub fn survey_from(rows: Str) -> Survey {
  survey.parse("from,to,rise_m\n{rows.replace(" ", "\n")}")
}

pub fn has_run(set: Int, run: Int) -> Bool { ((set >> run) & 1) == 1 }

// Walks the set from its earliest run, forward. Returns the total rise if the set is one loop.
pub fn error_around(runs: [Run], set: Int) -> Int? {
  var left = List<Run>()
  for at, run in runs {
    if has_run(set, at) { left.push(run) }
  }

  start = (try left.first()).from
  var mark = start, total = 0, visited = Set<Int>()
  while not left.is_empty() {
    if visited.has(mark) { return none }
    visited.add(mark)
    run = left.remove(try left.find_where(each => each.from == mark or each.to == mark))
    total += if run.from == mark { run.rise } else { -run.rise }
    mark = if run.from == mark { run.to } else { run.from }
  }

  if mark == start { total } else { none }
}

pub fn every_loop(runs: [Run]) -> List<Int> {
  List.filled_by(1 << runs.size, set => set).filter(set => error_around(runs, set) is not none)
}

// Takes every loop, shortest and then earliest first, that those before it don't add up to.
pub fn short_loops(runs: [Run]) -> List<Int> {
  var chosen = List<Int>(), sums = Set.of([0])
  for set in every_loop(runs).sorted_by(set => u64(set).count_ones()) {
    if sums.has(set) { continue }
    chosen.push(set)
    sums.extend(sums.keys().map(sum => sum ^ set))
  }

  chosen
}

pub fn network_count(survey: Survey) -> Int {
  var names = List.filled_by(survey.marks.size, mark => mark)
  for run in survey.runs {
    (kept, dropped) = (names[run.from], names[run.to])
    names = names.map(name => if name == dropped { kept } else { name })
  }

  Set.of(names).size
}

fn all_pass(runs: [Run], tolerance: Int) -> Bool {
  short_loops(runs).all(set => error_around(runs, set) is some(error) and error.abs() <= tolerance)
}

pub fn suspects(runs: [Run], tolerance: Int) -> List<Size> {
  var found = List<Size>()
  if all_pass(runs, tolerance) { return found }
  for at in 0..runs.size {
    if all_pass(runs[..at] + runs[at + 1..], tolerance) { found.push(at) }
  }

  found
}
