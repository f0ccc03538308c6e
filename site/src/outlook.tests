import ./rules/boat { Boat }
import ./rules/helpers { rising, still, touch_on }
import ./rules/run { aimed_at }
import ./rules/surface { Surface }
import ./rules/vector { Vector }

const wake_face = Surface { slope: Vector { y: 0.1763 }, wake: 1.0 }

fn told(surface: Surface, nose: F64, edge: F64, speed: F64 = 12.0) -> (Outlook, Text) {
  touch = touch_on(surface, Tilt { nose, edge }, speed: speed)
  (outlook_of(touch), advice_for(touch))
}

test "the advice says which way to tip the stone" {
  expect told(Surface {}, 20.0, 5.0) == (:clean, "Clean")
  expect told(Surface {}, 5.0, 10.0) == (:rough, "Nose up")
  expect told(Surface {}, 50.0, 10.0) == (:stop, "Nose down")
  expect told(Surface {}, 25.0, 25.0) == (:rough, "Lean left")
  expect told(Surface {}, 25.0, -45.0) == (:stop, "Lean right")
}

test "the advice allows for the water, and for speed" {
  expect told(wake_face, 30.0, 0.0) == (:lift, "Wake lift")
  expect told(wake_face, 9.0, 0.0) == (:stop, "Nose up")
  expect told(Surface { chop: 1.0 }, 20.0, 0.0) == (:rough, "Choppy")
  expect told(Surface {}, 20.0, 0.0, speed: 3.0) == (:stop, "Too slow")
}

test "a bite takes the place of Clean, and of no other word or color" {
  for (nose, edge) in [(20.0, 12.0), (20.0, -12.0), (15.0, 8.0), (25.0, -15.0)] {
    expect told(Surface {}, nose, edge, speed: 15.0) == (:clean, "Bite")
  }

  expect told(Surface {}, 20.0, 15.1) == (:clean, "Clean")
  expect told(Surface { chop: 0.01 }, 20.0, 12.0) == (:clean, "Clean")
  expect told(Surface { chop: 1.0 }, 20.0, 12.0) == (:rough, "Choppy")
  expect told(Surface { slope: Vector { y: 0.1228 }, wake: 1.0 }, 27.0, 12.0)
    == (:lift, "Wake lift")
  expect told(Surface {}, 20.0, 12.0, speed: 4.2) == (:stop, "Too slow")

  // Each of these leaves as fast as it came, but none is a lift.
  for (wake, rise) in [(1e-6, 0.0), (1.0, 0.0), (1.0, 0.5)] {
    expect told(rising(rise, wake: wake), 20.0 + rise, 12.0, speed: 6.0) == (:clean, "Bite")
  }
}

test "a lift at a poor angle is still gold, but its word says how to tip the stone" {
  expect told(rising(7.0, wake: 1.0), 27.0, 20.0) == (:lift, "Lean left")
}

test "the marker, the word and the next hop's ring each show their own kinds of landing" {
  water = Water { ..still, boats: [Boat { start: Vector { y: 50.0 }, bow: Vector { x: 1.0 } }] }
  (x, y, marker, word, ring): (F64, F64, Outlook?, Text?, Outlook) = each(
    (0.0, 20.0, some(Outlook.clean), some("Clean"), Outlook.clean),
    (500.0, 20.0, some(Outlook.stop), none, Outlook.stop),
    (0.0, 51.0, none, some("Boat!"), Outlook.stop),
    (0.0, -1.0, none, none, Outlook.stop),
    (0.0, 1001.0, none, none, Outlook.clean),
  )
  run = aimed_at(water, x, y)
  landing = landing_of(run)
  expect landing.marker?.outlook == marker and landing.word?.text == word
  expect ring_for(run.hop, water).outlook == ring
}

test "the marker goes by the stone's present tilt, and the next hop's ring by the best" {
  var run = Run(still)
  for _ in 0..700 { run.tick(Tilt { nose: -1.0 }) }
  landing = landing_of(run)
  expect landing.marker?.outlook == :stop and landing.word?.outlook == :stop
  expect ring_for(run.hop, still).outlook == :clean
}
