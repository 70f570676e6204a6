// A repeat is a run that joins the same two marks as another run, in either direction.
import ./loops { Step }
import ./survey { Run }

// The positions of the repeats among these runs.
pub fn among(runs: [Run]) -> Set<Size> {
  var first = Map<(Size, Size), Size>(), found = Set<Size>()
  for at, run in runs {
    other = first.get_or_insert((min(run.from, run.to), max(run.from, run.to)), at)
    if other != at { found.extend([other, at]) }
  }

  found
}

// Whether a loop only goes out by one repeat and back by another. A repeat needn't be in such a
// pair: when loops are chosen by length, a way through other marks can be shorter.
pub fn is_pair(whole_loop: [Step]) -> Bool { whole_loop.size == 2 }
