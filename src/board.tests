import vectors { vec2 }

fn board_with_floor() -> Board {
  var board = Board.new()
  board.add(Arc { from: vec2(-200.0, 0.0), to: vec2(200.0, 0.0), bend: 0.0 })
  board
}

test "the clearance is right in every cell" (x: i8, y: i8) {
  clearance = board_with_floor().clearance(vec2(F64(x), F64(y)))
  expect clearance.is_near(min(F64(y).abs(), reach), 1e-9)
}

test "a line is crossed once, even at a joint between its pieces" (x: i8) {
  across = Segment { from: vec2(F64(x), -30.0), to: vec2(F64(x), 10.0) }
  expect board_with_floor().crossings(across) == 1
  expect board_with_floor().crossings(Segment { ..across, to: vec2(F64(x), -1.0) }) == 0
}

test "an arc's ends count as marks, and the rest of it doesn't" {
  expect board_with_floor().has_mark_near(vec2(each(-200.0, 200.0), 25.0), 26.0)
  expect not board_with_floor().has_mark_near(vec2(170.0, 0.0), 26.0)
}
