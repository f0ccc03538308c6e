test "a fast stone sinks for the angle that it gets wrong" {
  expect judge(15.0, Tilt { nose: 20.0 }) == :skip
  expect judge(15.0, Tilt { nose: 0.0 }) == :sink(:nose_first)
  expect judge(15.0, Tilt { nose: 45.0 }) == :sink(:too_steep)
  expect judge(15.0, Tilt { nose: 20.0, edge: 40.0 }) == :sink(:edge_first)
  expect judge(15.0, Tilt { nose: 20.0, edge: -40.0 }) == :sink(:edge_first)
}

test "a clumsy angle needs more speed" {
  expect judge(4.0, Tilt { nose: 20.0 }) == :skip
  expect judge(3.9, Tilt { nose: 20.0 }) == :sink(:too_slow)

  // Half of the steepest edge is a clumsiness of a quarter, which needs 5 m/s.
  expect judge(5.0, Tilt { nose: 20.0, edge: 20.0 }) == :skip
  expect judge(4.9, Tilt { nose: 20.0, edge: 20.0 }) == :sink(:too_slow)
}

test "left and right are judged alike" (speed: u8, nose: i8, edge: i8) {
  right = Tilt { nose: F64(nose), edge: F64(edge) }
  left = Tilt { ..right, edge: -right.edge }
  expect judge(F64(speed) / 10.0, left) == judge(F64(speed) / 10.0, right)
}
