import ./helpers { rising, touch_on }

// Water that rises by about 10 degrees.
const ramp = Surface { slope: Vector { y: 0.1763 } }
const bank_to_right = Surface { slope: Vector { x: -0.1763 } }

fn leaving(touched: Touch) -> Motion {
  :skipped(motion) = touched.outcome else panic("the stone sank")
  motion
}

fn speed_after(touched: Touch) -> F64 { leaving(touched).speed.round_to(3) }

test "the angle that counts is to the water, and not to the horizon" {
  expect touch_on(Surface {}, Tilt { nose: 8.0 }).is_skip()
  expect touch_on(ramp, Tilt { nose: 8.0 }).outcome == :sank(:nose_first)
  expect touch_on(Surface {}, Tilt { nose: 50.0 }).outcome == :sank(:too_steep)
  expect touch_on(ramp, Tilt { nose: 50.0 }).is_skip()
  expect touch_on(Surface {}, Tilt { nose: 20.0, edge: 45.0 }).outcome == :sank(:edge_first)
  expect touch_on(bank_to_right, Tilt { nose: 20.0, edge: 45.0 }).is_skip()
  expect touch_on(bank_to_right, Tilt { nose: 20.0, edge: -35.0 }).outcome == :sank(:edge_first)
}

test "one wave is a ramp or a bank, depending on the heading" {
  expect ramp.tilt(0.0).nose.is_near(10.0, 0.01) and ramp.tilt(0.0).edge.is_near(0.0, 0.01)
  expect ramp.tilt(90.0).nose.is_near(0.0, 0.01) and ramp.tilt(90.0).edge.is_near(10.0, 0.01)
  expect ramp.tilt(180.0).nose.is_near(-10.0, 0.01)
}

test "a wave is judged from the way that the stone is going" {
  // The ramp faces a stone that's going straight across, so it falls away from one that's
  // returning.
  (heading, nose, edge) = each((0.0, -2.0, 0.0), (90.0, 8.0, -10.0), (180.0, 18.0, 0.0))
  touched = touch_on(ramp, Tilt { nose: 8.0 }, heading: heading)
  angle = touched.arrival.angle_to_water()
  expect angle.nose.is_near(nose, 0.01) and angle.edge.is_near(edge, 0.01)
  expect touched.is_skip() == (heading != 0.0)
}

test "a clean touch keeps more speed than a clumsy one" {
  clean = leaving(touch_on(Surface {}, Tilt { nose: 20.0 }))
  expect clean.speed.is_near(13.552, 0.001)
  expect leaving(touch_on(Surface {}, Tilt { nose: 40.0 })).speed < clean.speed - 1.0
}

test "a ramp throws the stone higher, but no faster" {
  flat = leaving(touch_on(Surface {}, Tilt { nose: 20.0 }))
  ramped = leaving(touch_on(ramp, Tilt { nose: 30.0 }))
  expect ramped.climb.is_near(flat.climb + 10.0, 0.01)
  expect ramped.speed.is_near(flat.speed, 0.001)
}

test "the stone turns toward its lower edge, and further on a bank or with less spin" {
  right = Tilt { nose: 20.0, edge: 10.0 }
  turned = leaving(touch_on(Surface {}, right)).heading
  expect turned > 3.0
  expect leaving(touch_on(Surface {}, Tilt { ..right, edge: -10.0 })).heading == -turned
  expect leaving(touch_on(bank_to_right, right)).heading > 2.0 * turned
  expect leaving(touch_on(Surface {}, right, spin: 0.2)).heading > 1.4 * turned
}

test "a wake's face lifts the stone, and its back doesn't" {
  expect leaving(touch_on(Surface { ..ramp, wake: 1.0 }, Tilt { nose: 30.0 })).speed > 16.0
  expect leaving(touch_on(Surface { ..-ramp, wake: 1.0 }, Tilt { nose: 10.0 })).speed < 14.0
}

test "a wake lifts a stone that meets it at a poor angle, but by less" {
  lifted = touch_on(rising(7.0, wake: 1.0), Tilt { nose: 27.0, edge: 20.0 }, speed: 12.0)
  expect lifted.is_lift() and speed_after(lifted) == 14.001
}

test "chop drains both speed and spin" {
  still = leaving(touch_on(Surface {}, Tilt { nose: 20.0 }))
  choppy = leaving(touch_on(Surface { chop: 1.0 }, Tilt { nose: 20.0 }))
  expect choppy.speed < still.speed - 1.0 and choppy.spin < still.spin - 0.04
}

const lean = Tilt { nose: 20.0, edge: 12.0 }

test "a steady lean to either side bites, and the bite adds nothing to the turn or the spin" {
  side = each(-1.0, 1.0)
  bite = touch_on(Surface {}, Tilt { ..lean, edge: 12.0 * side }, speed: 15.0)
  expect bite.is_bite() and not bite.is_lift() and speed_after(bite) == 14.731
  expect leaving(bite).heading.is_near(4.536 * side, 1e-9)
  expect leaving(bite).spin.is_near(0.9742, 1e-9)

  // At the 14.331 m/s that it would have without the bite, it would climb at 10.576 degrees.
  expect leaving(bite).climb.is_near(10.431, 0.001)
}

test "a bite's bounds are inclusive" {
  expect speed_after(touch_on(Surface {}, Tilt { nose: 15.0, edge: 8.0 }, speed: 16.0)) == 15.709
  expect speed_after(touch_on(Surface {}, Tilt { nose: 25.0, edge: -15.0 }, speed: 16.0)) == 15.483
  side = each(-1.0, 1.0)
  for (nose, edge) in [(20.0, 7.9), (20.0, 15.1), (14.9, 12.0), (25.1, 12.0)] {
    expect not touch_on(Surface {}, Tilt { nose, edge: edge * side }, speed: 16.0).is_bite()
  }
}

test "on a bank, the lean that bites is measured from the water" {
  bank = Surface { slope: Vector { x: -rising(10.0).slope.y } }
  (steep, shallow) =
    (touch_on(bank, Tilt { ..lean, edge: 22.0 }, speed: 15.0), touch_on(bank, lean, speed: 15.0))
  expect steep.is_bite() and speed_after(steep) == 14.731
  expect not shallow.is_bite() and speed_after(shallow) == 14.515
}

test "nothing bites in chop, however faint" {
  (chop, speed) = each((1.0, 12.381), (1e-9, 14.331))
  choppy = touch_on(Surface { chop }, lean, speed: 15.0)
  expect not choppy.is_bite() and speed_after(choppy) == speed
}

test "a bite comes on top of a wake's lift" {
  lifted = touch_on(rising(7.0, wake: 1.0), Tilt { ..lean, nose: 27.0 }, speed: 12.0)
  expect lifted.is_bite() and lifted.is_lift() and speed_after(lifted) == 15.051
}

// A lean that bites, on a wake of this strength that rises by so many degrees.
fn bite_in_wake(wake: F64, rise: F64, speed: F64) -> Touch {
  touch_on(rising(rise, wake: wake), Tilt { ..lean, nose: lean.nose + rise }, speed: speed)
}

test "in a wake, a bite that isn't a lift leaves no faster than it came" {
  // The skip takes 0.268 m/s, and the steepest of these wakes adds 0.228.
  (wake, rise) = each((1e-6, 0.0), (1.0, 0.0), (1.0, 0.2), (1.0, 0.5))
  bite = bite_in_wake(wake, rise, 6.0)
  expect bite.is_bite() and not bite.is_lift() and speed_after(bite) == 6.0
}

test "in a wake, a bite is whole if there's room for it, or if the touch is a lift" {
  expect speed_after(bite_in_wake(1e-6, 0.0, 10.0)) == 9.954
  expect speed_after(bite_in_wake(1e-6, 0.0, 15.0)) == 14.731
  lifted = bite_in_wake(1.0, 7.0, 6.0)
  expect lifted.is_lift() and speed_after(lifted) == 9.318
}

test "a bite doesn't save a stone that's too slow" {
  slow = touch_on(Surface {}, lean, speed: 4.2)
  expect slow.outcome == :sank(:too_slow) and not slow.is_bite()
}

test "outside a wake, a slow stone's bite is cut short so that it still loses speed" {
  (speed, left_with) = each((11.3, 11.196), (11.1, 11.0), (6.0, 5.9), (4.4, 4.3))
  for (surface, nose) in [(Surface {}, 20.0), (ramp, 30.0)] {
    bite = touch_on(surface, Tilt { ..lean, nose }, speed: speed, spin: 0.1)
    expect bite.is_bite() and not bite.is_lift() and speed_after(bite) == left_with
  }
}
