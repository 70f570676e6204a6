// Decides whether a loop is independent of those chosen so far, by Gaussian elimination modulo 2.
import bitset { BitSet }
import graph
import ./loops { Step }
import ./survey { Survey }

// Each run has a residue. A loop can be made from the chosen loops exactly when the residues of its
// runs cancel.
pub type Span {
  residues: List<BitSet>,

  // The runs whose residues aren't empty. Each loop that's still independent has one of them.
  pub readonly open_runs: List<Size>,
}

// Starts with no loop chosen: each run outside a spanning forest gets a bit of its own. The forest
// takes the shortest runs, so that few are still open when the search has to reach far.
pub fn Span.new(survey: Survey) -> Span {
  var forest = graph.UnionFind.new()
  var span = Span { residues: List.filled(survey.runs.size, BitSet.new()), open_runs: [] }
  positions = List.filled_by(survey.runs.size, index => Size(index))
  for index in positions.sorted_by(index => survey.runs[index].length) {
    if not forest.union(survey.runs[index].from, survey.runs[index].to) {
      span.residues[index].add(span.open_runs.size)
      span.open_runs.push(index)
    }
  }

  span
}

fn Span.residue(self, steps: [Step]) -> BitSet {
  var residue = BitSet.new()
  for step in steps { residue.toggle_all(@residues[step.run]) }
  residue
}

pub fn Span.is_independent(self, steps: [Step]) -> Bool { not @residue(steps).is_empty() }

// Chooses the loop if it's independent. If so, this returns the runs of its independence.Witness.
pub fn Span.add(edit self, steps: [Step]) -> List<Size>? {
  residue = @residue(steps)
  pivot = try residue.last()
  witness = @open_runs.filter(run => @residues[run].has(pivot))
  for run in witness {
    @residues[run].toggle_all(residue)
    if @residues[run].is_empty() {
      _ = @open_runs.remove(@open_runs.find(run) else panic("a witness's runs are open"))
    }
  }

  witness
}
