import ./samples

test "a second loop is attached outside the first, and a spur outside both" {
  measured = samples.survey_from("A,B,0 B,C,0 C,D,0 D,A,0 A,E,0 E,B,0 A,Gauge,0")
  found = findings.examine(measured, :flat(0))
  var sketch = Sketch.new(measured, found, u64(each(0..5)))
  sketch.begin_network(0)
  sketch.attach_loop(0)
  sketch.attach_loop(1)
  sketch.attach_spur(Step { run: 6, is_forward: true })

  expect sketch.arcs.all(arc => arc is not none)
  outlines = sketch.outlines.values()
  expect not geometry.encloses(outlines[0], sketch.position(4))
  expect not geometry.encloses(outlines[1], sketch.position(2))
  expect not outlines.any(corners => geometry.encloses(corners, sketch.position(5)))
}

test "gaps between angles are listed widest first, and wrap around" {
  expect widest_gaps([]) == [(0.0, tau)]
  expect widest_gaps([3.0, 1.0]) == [(3.0, 1.0 + tau - 3.0), (1.0, 2.0)]
}
