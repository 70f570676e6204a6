// Small generated surveys, and slow, obvious answers about them, written from the spec. A set of
// runs is an Int with a bit for each.
import random
import ./survey { Run, Survey }
import ./tolerance { Tolerance }

// Few marks and small rises make repeats, ties and errors at the tolerance common.
type Mark = Int where 0 <= it <= 6
type Offset = Int where 1 <= it <= 6
type Rise = Int where -4 <= it <= 4
pub data Measurement { from: Mark, offset: Offset, rise: Rise }
pub type Sample = List<Measurement> where it.size <= 11

pub fn survey_of(sample: Sample) -> Survey {
  var runs = List<Run>()
  for at, each in sample {
    to = (each.from + each.offset) % 7
    runs.push(Run { from: each.from, to, rise: each.rise, line: at + 2 })
  }

  Survey { marks: List.filled_by(7, mark => "M{mark}"), runs }
}

// A generated Sample is often too small to have loops that share runs. This has about this many
// marks, and exactly this many runs, with small errors and one that may be a blunder.
pub fn tangle(seed: u64, mark_count: Size, run_count: Size) -> Survey {
  var rng = random.new(seed)
  blunder = rng.below(run_count)
  rows = List.filled_by(run_count, at => {
    from = rng.below(mark_count)
    to = (from + 1 + rng.below(mark_count - 1)) % mark_count
    error = rng.below(3) - 1 + if at == blunder { rng.below(12) } else { 0 }
    "{mark_name(from)},{mark_name(to)},{survey.Meters.units(1000 * (to - from) + error)}"
  })

  survey.parse("from,to,rise_m\n{rows.join("\n")}")
}

// The rows of a larger survey, in no order: junctions joined by leveling lines of one to three
// runs. It has long loops, paths that tie and runs that are alike. As in `tangle`, one run may be
// a blunder.
pub fn traverse_rows(seed: u64, junction_count: Size, link_count: Size) -> List<Text> {
  var rng = random.new(seed), pairs = List<(Int, Int)>(), next_mark = junction_count
  for _ in 0..link_count {
    var from = rng.below(junction_count)
    end = (from + 1 + rng.below(junction_count - 1)) % junction_count
    for _ in 0..rng.below(3) {
      pairs.push((from, next_mark))
      (from, next_mark) = (next_mark, next_mark + 1)
    }

    pairs.push(if rng.below(2) == 0 { (from, end) } else { (end, from) })
  }

  rng.shuffle(edit pairs)
  blunder = rng.below(pairs.size)
  List.filled_by(pairs.size, at => {
    (from, to) = pairs[at]
    error = rng.below(3) - 1 + if at == blunder { rng.below(20) } else { 0 }
    "M{from},M{to},{survey.Meters.units(1000 * (to - from) + error)}"
  })
}

// The survey with lengths of one of several kinds: many ties, a few gauge ties among long lines, or
// anything that's allowed.
pub fn with_lengths(measured: Survey, seed: u64) -> Survey {
  var rng = random.new(seed), result = copy measured
  kind = rng.below(4)
  for edit run in result.runs {
    run.length = match kind {
      0 => 1 + rng.below(3)
      1 => 100 * (1 + rng.below(6))
      2 => [20, 20, 900, 50_000][rng.below(4)]
      else => 1 + rng.below(50_000)
    }
  }

  result
}

// A long name reaches toward other marks in the picture.
fn mark_name(mark: Int) -> Text {
  if mark % 3 == 0 { "M{mark}" } else { "Old Harbor Wall {mark}" }
}

// Reads rows such as "A,B,1.5", with spaces between them.
pub fn survey_from(rows: Str) -> Survey {
  survey.parse("from,to,rise_m\n{rows.replace(" ", "\n")}")
}

// The same for rows such as "A,B,1.5,0.25", which end in a length.
pub fn leveled_from(rows: Str) -> Survey {
  survey.parse("from,to,rise_m,length_km\n{rows.replace(" ", "\n")}", needs_lengths: true)
}

pub fn has_run(set: Int, run: Int) -> Bool { ((set >> run) & 1) == 1 }

// Walks the set from its earliest run, forward. Returns the total rise if the set is one loop.
pub fn error_around(runs: [Run], set: Int) -> Int? {
  var left = List<Run>()
  for at, run in runs {
    if has_run(set, at) { left.push(run) }
  }

  start = (try left.first()).from
  var mark = start, total = 0, visited = Set<Int>()
  while not left.is_empty() {
    if visited.has(mark) { return none }
    visited.add(mark)
    run = left.remove(try left.find_where(each => each.from == mark or each.to == mark))
    total += if run.from == mark { run.rise } else { -run.rise }
    mark = if run.from == mark { run.to } else { run.from }
  }

  if mark == start { total } else { none }
}

pub fn every_loop(runs: [Run]) -> List<Int> {
  List.filled_by(1 << runs.size, set => set).filter(set => error_around(runs, set) is not none)
}

pub fn length_of(runs: [Run], set: Int) -> Int {
  var total = 0
  for at, run in runs {
    if has_run(set, at) { total += run.length }
  }

  total
}

// Takes every loop that those before it don't add up to, by length, then runs, then earlier lines.
pub fn short_loops(runs: [Run]) -> List<Int> {
  var chosen = List<Int>(), sums = Set.of([0])
  for set in every_loop(runs).sorted_by(set => (length_of(runs, set), u64(set).count_ones())) {
    if sums.has(set) { continue }
    chosen.push(set)
    sums.extend(sums.keys().map(sum => sum ^ set))
  }

  chosen
}

// The same as `short_loops`, for up to 62 runs, by walking every path and not trying every set.
pub fn short_loops_by_walking(runs: [Run]) -> List<Int> {
  var found = List<Int>()
  for at, run in runs { walk_on(runs[..at], [run.from, run.to], 1 << at, edit found) }

  // Each of `reduced` has a latest run that none of those after it has.
  var chosen = List<Int>(), reduced = List<Int>()
  for set in found.sorted_by(set => (length_of(runs, set), u64(set).count_ones(), set)) {
    var left = set
    for other in reduced { left = min(left, left ^ other) }
    if left == 0 { continue }
    chosen.push(set)
    reduced.push(left)
  }

  chosen
}

// Finds every way back from the end of a path to its start.
fn walk_on(runs: [Run], path: [Size], set: Int, edit found: List<Int>) {
  mark = path[path.size - 1]
  for at, run in runs {
    if run.from != mark and run.to != mark { continue }
    next = if run.from == mark { run.to } else { run.from }
    if next == path[0] { found.push(set | (1 << at)) }
    if not path.has(next) { walk_on(runs, path + [next], set | (1 << at), edit found) }
  }
}

test "the two models of the short loops agree" (sample: Sample, seed: u64) {
  for runs in [survey_of(sample).runs, with_lengths(survey_of(sample), seed).runs] {
    expect short_loops_by_walking(runs) == short_loops(runs)
  }
}

pub fn network_count(survey: Survey) -> Int {
  var names = List.filled_by(survey.marks.size, mark => mark)
  for run in survey.runs {
    (kept, dropped) = (names[run.from], names[run.to])
    names = names.map(name => if name == dropped { kept } else { name })
  }

  Set.of(names).size
}

// Counts up to the root, a tenth of a millimeter at a time.
pub fn allowance(tolerance: Tolerance, meters: Int) -> Int {
  match tolerance {
    :flat(most) => most
    :per_root_km(rate, least) => {
      var tenths = 0
      while (tenths + 1).pow(2) * 1000 <= rate.pow(2) * meters { tenths += 1 }
      max(tenths, least else 0)
    }
  }
}

fn all_pass(runs: [Run], tolerance: Tolerance) -> Bool {
  short_loops(runs).all(set => {
    error_around(runs, set) is some(error)
      and error.abs() <= allowance(tolerance, length_of(runs, set))
  })
}

pub fn suspects(runs: [Run], tolerance: Tolerance) -> List<Size> {
  var found = List<Size>()
  if all_pass(runs, tolerance) { return found }
  for at in 0..runs.size {
    if all_pass(runs[..at] + runs[at + 1..], tolerance) { found.push(at) }
  }

  found
}
