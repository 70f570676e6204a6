import ./model
import ./samples

test "a spur and a link between loops may dangle, but no run of a loop may" {
  measured = samples.survey_from("A,B,0 A,B,0 B,C,0 C,D,0 D,E,0 E,C,0 D,Gauge,0 X,Y,0")
  right = [false, false, true, false, false, false, true, true]
  expect are_on_no_loop(measured, right)

  var wrong = copy right
  wrong[each(0, 1, 3, 4, 5)] = true
  expect not are_on_no_loop(measured, wrong)
}

test "the check accepts exactly the sets of runs that no loop touches" (
  sample: samples.Sample,
  flags: u16,
) {
  measured = samples.survey_of(sample)
  var on_loops = 0
  for set in model.every_loop(measured.runs) { on_loops |= set }
  for set in [Int(flags), Int(flags) & ~on_loops] {
    is_dangling = List.filled_by(sample.size, run => model.has_run(set, run))
    expect are_on_no_loop(measured, is_dangling) == ((set & on_loops) == 0)
  }
}
