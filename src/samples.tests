// Makes the surveys that the other tests use.
import random
import ./survey { Run, Survey }

// Few marks and small rises make repeats, ties and errors at the tolerance common.
type Mark = Int where 0 <= it <= 6
type Offset = Int where 1 <= it <= 6
type Rise = Int where -4 <= it <= 4
pub data Measurement { from: Mark, offset: Offset, rise: Rise }
pub type Sample = List<Measurement> where it.size <= 11

pub fn survey_of(sample: Sample) -> Survey {
  var runs = List<Run>()
  for at, each in sample {
    to = (each.from + each.offset) % 7
    runs.push(Run { from: each.from, to, rise: each.rise, line: at + 2 })
  }

  Survey { marks: List.filled_by(7, mark => "M{mark}"), runs }
}

// A generated Sample is often too small to have loops that share runs. This has about this many
// marks, and exactly this many runs, with small errors and one that may be a blunder.
pub fn tangle(seed: u64, mark_count: Size, run_count: Size) -> Survey {
  var rng = random.new(seed)
  blunder = rng.below(run_count)
  rows = List.filled_by(run_count, at => {
    from = rng.below(mark_count)
    to = (from + 1 + rng.below(mark_count - 1)) % mark_count
    error = rng.below(3) - 1 + if at == blunder { rng.below(12) } else { 0 }
    "{mark_name(from)},{mark_name(to)},{survey.Meters.units(1000 * (to - from) + error)}"
  })

  survey.parse("from,to,rise_m\n{rows.join("\n")}")
}

// The rows of a larger survey, in no order: junctions joined by leveling lines of one to three
// runs. It has long loops, paths that tie and runs that are alike. As in `tangle`, one run may be
// a blunder.
pub fn traverse_rows(seed: u64, junction_count: Size, link_count: Size) -> List<Text> {
  var rng = random.new(seed), pairs = List<(Int, Int)>(), next_mark = junction_count
  for _ in 0..link_count {
    var from = rng.below(junction_count)
    end = (from + 1 + rng.below(junction_count - 1)) % junction_count
    for _ in 0..rng.below(3) {
      pairs.push((from, next_mark))
      (from, next_mark) = (next_mark, next_mark + 1)
    }

    pairs.push(if rng.below(2) == 0 { (from, end) } else { (end, from) })
  }

  rng.shuffle(edit pairs)
  blunder = rng.below(pairs.size)
  List.filled_by(pairs.size, at => {
    (from, to) = pairs[at]
    error = rng.below(3) - 1 + if at == blunder { rng.below(20) } else { 0 }
    "M{from},M{to},{survey.Meters.units(1000 * (to - from) + error)}"
  })
}

// The survey with lengths of one of several kinds: many ties, a few gauge ties among long lines, or
// anything that's allowed.
pub fn with_lengths(measured: Survey, seed: u64) -> Survey {
  var rng = random.new(seed), result = copy measured
  kind = rng.below(4)
  for edit run in result.runs {
    run.length = match kind {
      0 => 1 + rng.below(3)
      1 => 100 * (1 + rng.below(6))
      2 => [20, 20, 900, 50_000][rng.below(4)]
      else => 1 + rng.below(50_000)
    }
  }

  result
}

// A long name reaches toward other marks in the picture.
fn mark_name(mark: Int) -> Text {
  if mark % 3 == 0 { "M{mark}" } else { "Old Harbor Wall {mark}" }
}

// Reads rows such as "A,B,1.5", with spaces between them.
pub fn survey_from(rows: Str) -> Survey {
  survey.parse("from,to,rise_m\n{rows.replace(" ", "\n")}")
}

// The same for rows such as "A,B,1.5,0.25", which end in a length.
pub fn leveled_from(rows: Str) -> Survey {
  survey.parse("from,to,rise_m,length_km\n{rows.replace(" ", "\n")}", needs_lengths: true)
}

// The names of the two marks that a run joins.
pub type Pair = (Text, Text)

// A file with a run for each pair, in which all the marks are at one height.
pub fn flat_file(pairs: [Pair]) -> Text {
  "from,to,rise_m\n{pairs.map(((from, to)) => "{from},{to},0\n").join("")}"
}

pub fn flat(pairs: [Pair]) -> Survey { survey.parse(flat_file(pairs)) }

// A square of `side` by `side` marks, each named by its column and row, as in "2-0".
pub fn mesh(side: Size, has_diagonals: Bool = false) -> List<Pair> {
  var pairs = List<Pair>()
  for x in 0..side {
    for y in 0..side - 1 {
      pairs.push(("{x}-{y}", "{x}-{y + 1}"))
      pairs.push(("{y}-{x}", "{y + 1}-{x}"))
      if has_diagonals and x < side - 1 { pairs.push(("{x}-{y}", "{x + 1}-{y + 1}")) }
    }
  }

  pairs
}

// 33 runs between 20 marks. A, B, F and R hang from the rest by the run from E to F alone.
pub fn town() -> List<Pair> {
  letters = "AB CD EF GH GI GJ FK LM EJ HG BF JN OL FA PG AQ RA BR JE ES AF LC ML MO GI CO LE EL "
    + "OD ET TN NT SP"
  letters.words().map(pair => ("{pair[..1]}", "{pair[1..]}"))
}

// One loop, whose runs each have this rise in meters.
pub fn ring(run_count: Size, rise: Int = 0) -> Survey {
  survey_from(List.filled_by(run_count, at => "M{at},M{(at + 1) % run_count},{rise}").join(" "))
}

// A gauge with runs to M0 and on, each of which has a run to the next.
pub fn fan(spokes: Size) -> Survey {
  survey_from(List.filled_by(spokes, at => "Gauge,M{at},0 M{at},M{at + 1},0").join(" "))
}
