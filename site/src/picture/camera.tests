// On this screen the focal length is 900, and the horizon is at 300.
const screen = Screen { width: 1600.0, height: 1000.0 }
const pose = Pose { place: Vector { x: 5.0, y: 5.0 }, height: 3.0, heading: 0.0, horizon: 0.3 }

test "a point is drawn right of center and below the horizon, by how near it is" {
  point = Camera(pose, screen).project(Vector { x: 7.0, y: 15.0 }, height: 1.0)
  expect point == Point { x: 980.0, y: 480.0, scale: 90.0 }
}

test "what's behind the camera isn't drawn" {
  expect Camera(pose, screen).project(Vector { x: 5.0, y: 4.0 }) is none
  expect Camera(pose, screen).project_sky(180.0, 10.0) is none
}

test "a column of pixels shows the places that project to it" (heading: i16, x: u8, depth: u8) {
  camera = Camera(Pose { ..pose, heading: F64(heading) }, screen)
  point = camera.project(camera.place_at(F64(x), F64(depth) + 1.0)) else panic("it's ahead")
  expect point.x.is_near(F64(x), 1e-6)
}
