fn steered(take stone: Stone, push: Tilt, spin: Share, millis: Int) -> Stone {
  for _ in 0..millis { stone.steer(push, spin, 0.001) }
  stone
}

// How far a push moves the stone from where it would have been anyway.
fn answer(push: Tilt, spin: Share, millis: Int) -> Tilt {
  steered(Stone {}, push, spin, millis).tilt - steered(Stone {}, Tilt {}, spin, millis).tilt
}

test "a fast spin answers sluggishly" {
  push = Tilt { edge: 1.0 }
  expect 0.0 < answer(push, 1.0, 50).edge < 1.0
  expect 15.0 < answer(push, 1.0, 500).edge < 30.0
}

test "a push comes out a little sideways" {
  raised = answer(Tilt { nose: 1.0 }, 1.0, 300)
  expect 0.1 * raised.nose < raised.edge < 0.4 * raised.nose
  leaned = answer(Tilt { edge: 1.0 }, 1.0, 300)
  expect 0.1 * leaned.edge < -leaned.nose < 0.4 * leaned.edge
}

test "each loss of spin makes the stone easier to tip" {
  tenths = each(1..10)
  push = Tilt { edge: 1.0 }
  slower = answer(push, F64(tenths) / 10.0, 300)
  expect slower.edge > answer(push, F64(tenths + 1) / 10.0, 300).edge
}

test "a fast spin levels the stone, and a slow one lets it fall over" {
  leaning = Stone { tilt: Tilt { ..resting_tilt, edge: 15.0 } }
  expect steered(leaning, Tilt {}, 1.0, 1000).tilt.edge.abs() < 2.0
  expect steered(leaning, Tilt {}, 0.2, 1000).tilt.edge > 40.0
}

test "a touch jolts the stone only in chop or once its spin has faded" {
  (spin, chop, is_jolted) = each((1.0, 0.0, false), (1.0, 1.0, true), (0.4, 0.0, true))
  var stone = Stone {}
  stone.jolt(spin, chop)
  expect (stone.tipping.nose < 0.0) == is_jolted
}
