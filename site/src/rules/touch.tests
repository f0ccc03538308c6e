// Water that rises by about 10 degrees.
const ramp = Surface { slope: Vector { y: 0.1763 } }
const bank_to_right = Surface { slope: Vector { x: -0.1763 } }

fn touch(surface: Surface, tilt: Tilt, speed: F64 = 14.0, spin: F64 = 1.0) -> Touch {
  motion = Motion { speed, heading: 0.0, climb: -10.0, spin }
  Touch(Arrival { millis: 0, place: Vector {}, surface, motion, tilt })
}

fn leaving(touched: Touch) -> Motion {
  :skipped(motion) = touched.outcome else panic("the stone sank")
  motion
}

test "the angle that counts is to the water, and not to the horizon" {
  expect touch(Surface {}, Tilt { nose: 8.0 }).is_skip()
  expect touch(ramp, Tilt { nose: 8.0 }).outcome == :sank(:nose_first)
  expect touch(Surface {}, Tilt { nose: 50.0 }).outcome == :sank(:too_steep)
  expect touch(ramp, Tilt { nose: 50.0 }).is_skip()
  expect touch(Surface {}, Tilt { nose: 20.0, edge: 45.0 }).outcome == :sank(:edge_first)
  expect touch(bank_to_right, Tilt { nose: 20.0, edge: 45.0 }).is_skip()
  expect touch(bank_to_right, Tilt { nose: 20.0, edge: -35.0 }).outcome == :sank(:edge_first)
}

test "one wave is a ramp or a bank, depending on the heading" {
  expect ramp.tilt(0.0).nose.is_near(10.0, 0.01) and ramp.tilt(0.0).edge.is_near(0.0, 0.01)
  expect ramp.tilt(90.0).nose.is_near(0.0, 0.01) and ramp.tilt(90.0).edge.is_near(10.0, 0.01)
  expect ramp.tilt(180.0).nose.is_near(-10.0, 0.01)
}

test "a wave is judged from the way that the stone is going" {
  // The ramp faces a stone that's going straight across, so it falls away from one that's
  // returning.
  (heading, nose, edge) = each((0.0, -2.0, 0.0), (90.0, 8.0, -10.0), (180.0, 18.0, 0.0))
  motion = Motion { speed: 14.0, heading, climb: -10.0, spin: 1.0 }
  arrival = Arrival { millis: 0, place: Vector {}, surface: ramp, motion, tilt: Tilt { nose: 8.0 } }
  angle = arrival.angle_to_water()
  expect angle.nose.is_near(nose, 0.01) and angle.edge.is_near(edge, 0.01)
  expect Touch(arrival).is_skip() == (heading != 0.0)
}

test "a clean touch keeps more speed than a clumsy one" {
  clean = leaving(touch(Surface {}, Tilt { nose: 20.0 }))
  expect clean.speed.is_near(13.552, 0.001)
  expect leaving(touch(Surface {}, Tilt { nose: 40.0 })).speed < clean.speed - 1.0
}

test "a ramp throws the stone higher, but no faster" {
  flat = leaving(touch(Surface {}, Tilt { nose: 20.0 }))
  ramped = leaving(touch(ramp, Tilt { nose: 30.0 }))
  expect ramped.climb.is_near(flat.climb + 10.0, 0.01)
  expect ramped.speed.is_near(flat.speed, 0.001)
}

test "the stone turns toward its lower edge, and further on a bank or with less spin" {
  right = Tilt { nose: 20.0, edge: 10.0 }
  turned = leaving(touch(Surface {}, right)).heading
  expect turned > 3.0
  expect leaving(touch(Surface {}, Tilt { ..right, edge: -10.0 })).heading == -turned
  expect leaving(touch(bank_to_right, right)).heading > 2.0 * turned
  expect leaving(touch(Surface {}, right, spin: 0.2)).heading > 1.4 * turned
}

test "a wake's face lifts the stone, and its back doesn't" {
  expect leaving(touch(Surface { ..ramp, wake: 1.0 }, Tilt { nose: 30.0 })).speed > 16.0
  expect leaving(touch(Surface { ..-ramp, wake: 1.0 }, Tilt { nose: 10.0 })).speed < 14.0
}

test "chop drains both speed and spin" {
  still = leaving(touch(Surface {}, Tilt { nose: 20.0 }))
  choppy = leaving(touch(Surface { chop: 1.0 }, Tilt { nose: 20.0 }))
  expect choppy.speed < still.speed - 1.0 and choppy.spin < still.spin - 0.04
}
