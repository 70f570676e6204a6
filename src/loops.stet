// Walks along measured runs, and how far a closed one fails to come back to its starting height.
import graph
import ./survey { Run, Survey }

// One run of a walk, by its position in the survey's runs.
pub data Step { run: Size, is_forward: Bool }

pub fn Step.start(self, runs: [Run]) -> Size {
  if @is_forward { runs[@run].from } else { runs[@run].to }
}

pub fn Step.end(self, runs: [Run]) -> Size {
  if @is_forward { runs[@run].to } else { runs[@run].from }
}

pub fn Step.reversed(self) -> Step { Step { run: @run, is_forward: not @is_forward } }

pub fn walked_back(steps: [Step]) -> List<Step> { steps.reversed().map(step => step.reversed()) }

// The marks that a walk passes, from its start to its end.
pub fn marks_along(steps: [Step], runs: [Run]) -> List<Size> {
  [steps[0].start(runs)] + steps.map(step => step.end(runs))
}

// For each mark, the steps that leave it.
pub fn exits(survey: Survey) -> List<List<Step>> {
  var by_mark = List.filled(survey.marks.size, List<Step>())
  for index, run in survey.runs {
    by_mark[run.from].push(Step { run: index, is_forward: true })
    by_mark[run.to].push(Step { run: index, is_forward: false })
  }

  by_mark
}

pub fn count_networks(survey: Survey) -> Size {
  neighbors = exits(survey).map(steps => steps.map(step => Int(step.end(survey.runs))))
  graph.Graph.of_lists(neighbors).connected_components().count
}

// The steps of a closed walk that visits no mark twice.
pub type Loop = List<Step>

// Whether each step starts where the one before it ended, and the last returns to the start.
pub fn is_closed(steps: [Step], runs: [Run]) -> Bool {
  if steps.is_empty() or steps.any(step => step.run >= runs.size) { return false }
  for at in 1..steps.size {
    if steps[at].start(runs) != steps[at - 1].end(runs) { return false }
  }

  steps[0].start(runs) == steps[steps.size - 1].end(runs)
}

// A closed walk that goes along no run twice, so that a mistake in any of them would show.
pub spec fn forms_loop(steps: [Step], runs: [Run]) -> Bool {
  steps.size > 0
    and every step in steps { step.run < runs.size }
    and every at in 1..steps.size { start_of(steps[at], runs) == end_of(steps[at - 1], runs) }
    and start_of(steps[0], runs) == end_of(steps[steps.size - 1], runs)
    and every at in 0..steps.size {
      every earlier in 0..at { steps[earlier].run != steps[at].run }
    }
}

pub spec fn start_of(step: Step, runs: [Run]) -> Int {
  run = runs.get(step.run) else return 0
  if step.is_forward { run.from } else { run.to }
}

pub spec fn end_of(step: Step, runs: [Run]) -> Int {
  run = runs.get(step.run) else return 0
  if step.is_forward { run.to } else { run.from }
}

pub fn is_loop(steps: [Step], runs: [Run]) -> Bool {
  claim result == forms_loop(steps, runs)

  is_closed(steps, runs) and Set.of(steps.map(step => step.run)).size == steps.size
}

pub spec fn signed_rise(step: Step, runs: [Run]) -> Int {
  run = runs.get(step.run) else return 0
  if step.is_forward { run.rise } else { -run.rise }
}

// The height gained along the steps, in tenths of a millimeter. Around a loop, that's its error.
// An i128 holds the sum of any rises that the file can give.
pub fn misclosure(steps: [Step], runs: [Run]) -> i128 {
  require steps.all(step => step.run < runs.size)
  claim result == steps.sum(step => signed_rise(step, runs))
  claim never panics

  var total: i128 = 0
  for step in steps {
    rise = i128(runs[step.run].rise)
    total += if step.is_forward { rise } else { -rise }
  }

  total
}

pub spec fn leveled(step: Step, runs: [Run]) -> Int { runs.get(step.run)?.length else 0 }

// The distance leveled along the steps, in meters.
pub fn length(steps: [Step], runs: [Run]) -> Int {
  claim result == steps.sum(step => leveled(step, runs)) and result >= 0

  steps.sum(step => Int(runs[step.run].length))
}

// A crew is never sent back over faultless work: if a loop's measurements agree with any heights
// of its marks, it has no error.
pub proof fn faultless_loop_closes(steps: [Step], runs: [Run], heights: [Int]) {
  require is_closed(steps, runs)
  require every step in steps { is_faultless(runs[step.run], heights) }
  claim misclosure(steps, runs) == 0

  rises_telescope(steps, runs, heights, steps.size)
}

pub proof fn rises_telescope(steps: [Step], runs: [Run], heights: [Int], count: Int) {
  require 1 <= count <= steps.size
  require every step in steps {
    step.run < runs.size and is_faultless(runs[step.run], heights)
  }

  require every at in 1..steps.size { steps[at].start(runs) == steps[at - 1].end(runs) }
  claim steps[..count].sum(step => signed_rise(step, runs))
    == heights[steps[count - 1].end(runs)] - heights[steps[0].start(runs)]

  if count > 1 { rises_telescope(steps, runs, heights, count - 1) }
}

pub spec fn is_faultless(run: Run, heights: [Int]) -> Bool {
  run.from < heights.size
    and run.to < heights.size
    and run.rise == heights[run.to] - heights[run.from]
}
