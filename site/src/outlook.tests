import ./rules/helpers { rising, touch_on }
import ./rules/surface { Surface }
import ./rules/tilt { Tilt }
import ./rules/vector { Vector }

const wake_face = Surface { slope: Vector { y: 0.1763 }, wake: 1.0 }

fn told(surface: Surface, nose: F64, edge: F64, speed: F64 = 12.0) -> (Outlook, Text) {
  touch = touch_on(surface, Tilt { nose, edge }, speed: speed)
  (outlook_of(touch), advice_for(touch))
}

test "the advice says which way to tip the stone" {
  expect told(Surface {}, 20.0, 5.0) == (:clean, "Clean")
  expect told(Surface {}, 5.0, 10.0) == (:rough, "Nose up")
  expect told(Surface {}, 50.0, 10.0) == (:sink, "Nose down")
  expect told(Surface {}, 25.0, 25.0) == (:rough, "Lean left")
  expect told(Surface {}, 25.0, -45.0) == (:sink, "Lean right")
}

test "the advice allows for the water, and for speed" {
  expect told(wake_face, 30.0, 0.0) == (:lift, "Wake lift")
  expect told(wake_face, 9.0, 0.0) == (:sink, "Nose up")
  expect told(Surface { chop: 1.0 }, 20.0, 0.0) == (:rough, "Choppy")
  expect told(Surface {}, 20.0, 0.0, speed: 3.0) == (:sink, "Too slow")
}

test "a bite takes the place of Clean, and of no other word or color" {
  for (nose, edge) in [(20.0, 12.0), (20.0, -12.0), (15.0, 8.0), (25.0, -15.0)] {
    expect told(Surface {}, nose, edge, speed: 15.0) == (:clean, "Bite")
  }

  expect told(Surface {}, 20.0, 15.1) == (:clean, "Clean")
  expect told(Surface { chop: 0.01 }, 20.0, 12.0) == (:clean, "Clean")
  expect told(Surface { chop: 1.0 }, 20.0, 12.0) == (:rough, "Choppy")
  expect told(Surface { slope: Vector { y: 0.1228 }, wake: 1.0 }, 27.0, 12.0)
    == (:lift, "Wake lift")
  expect told(Surface {}, 20.0, 12.0, speed: 4.2) == (:sink, "Too slow")

  // Each of these leaves as fast as it came, but none is a lift.
  for (wake, rise) in [(1e-6, 0.0), (1.0, 0.0), (1.0, 0.5)] {
    expect told(rising(rise, wake: wake), 20.0 + rise, 12.0, speed: 6.0) == (:clean, "Bite")
  }
}

test "a lift at a poor angle is still gold, but its word says how to tip the stone" {
  expect told(rising(7.0, wake: 1.0), 27.0, 20.0) == (:lift, "Lean left")
}
