import ./camera { Pose, Screen }

// How far down the screen a point of the rim is drawn. The rim's angles start at its right side.
fn rim_y(tilt: Tilt, degrees: F64) -> F64 {
  pose = Pose { place: Vector { y: -7.0 }, height: 3.0, heading: 0.0, horizon: 0.3 }
  eye = Camera(pose, Screen { width: 1000.0, height: 1000.0 })
  pebble = Pebble { place: Vector {}, height: 1.0, ahead: Vector { y: 1.0 }, tilt, turn: 0.0 }
  pebble.point(eye, degrees.to_radians(), 1.0, 0.0)?.y else panic("the stone is in view")
}

test "the stone is drawn with the tilt that it has" {
  expect rim_y(Tilt { edge: 30.0 }, 0.0) > rim_y(Tilt { edge: 30.0 }, 180.0) + 40.0
  expect rim_y(Tilt { nose: 30.0 }, 90.0) < rim_y(Tilt {}, 90.0) - 15.0
}
