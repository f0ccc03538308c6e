// Perspective. The camera always looks level, and shows more of the water by sliding the horizon up
// the screen. That keeps trees upright, and puts each row of pixels at one depth.
import ../rules/vector { Vector }

// Nothing closer than this many meters is drawn.
const nearest_depth = 0.6

// These are in CSS pixels.
pub data Screen { width: F64, height: F64 }

pub fn Screen.focal_length(self) -> F64 { min(0.9 * @height, 1.35 * @width) }

// `scale` is how many pixels a meter covers at this point's depth.
pub data Point { x: F64, y: F64, scale: F64 }

// Where the camera is. `horizon` is a share of the screen's height, from the top.
pub data Pose { place: Vector, height: F64, heading: F64, horizon: F64 }
pub Pose is vector

pub data Camera {
  screen: Screen,
  place: Vector,
  height: F64,
  ahead: Vector,
  horizon: F64,
  focal_length: F64,
}

pub fn Camera.new(pose: Pose, screen: Screen) -> Camera {
  Camera {
    screen,
    place: pose.place,
    height: pose.height,
    ahead: Vector.toward(pose.heading),
    horizon: pose.horizon * screen.height,
    focal_length: screen.focal_length(),
  }
}

// Where the water begins on the screen. From high up, the horizon may be above the top.
pub fn Camera.water_top(self) -> F64 { max(@horizon, 0.0) }

pub fn Camera.depth_of(self, place: Vector) -> F64 { (place - @place).dot(@ahead) }

// Returns none for a point that's behind the camera.
pub fn Camera.project(self, place: Vector, height: F64 = 0.0) -> Point? {
  depth = @depth_of(place)
  if depth < nearest_depth { return none }

  scale = @focal_length / depth
  Point {
    x: @screen.width / 2.0 + (place - @place).dot(@ahead.turned_right()) * scale,
    y: @horizon + (@height - height) * scale,
    scale,
  }
}

// Projects something that's too far off to move with the camera. Both angles are in degrees.
pub fn Camera.project_sky(self, heading: F64, elevation: F64) -> Point? {
  @project(@place + Vector.toward(heading) * 10.0, height: @height + 10.0 * elevation.to_radians())
}

// The place that's `depth` meters ahead, in the column of pixels at `x`.
pub fn Camera.place_at(self, x: F64, depth: F64) -> Vector {
  sideways = (x - @screen.width / 2.0) / @focal_length
  @place + (@ahead + @ahead.turned_right() * sideways) * depth
}
