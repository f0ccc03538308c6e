import json { Json }

// A place or a direction on the reservoir, in meters. From the throw, y points straight across to
// the far shore, and x points to the right.
pub data Vector { x: F64 = 0.0, y: F64 = 0.0 }
pub Vector is vector
pub Vector is Json

// A heading is in degrees, clockwise from straight across.
pub fn Vector.toward(heading: F64) -> Vector {
  Vector { x: heading.to_radians().sin(), y: heading.to_radians().cos() }
}

pub fn Vector.heading(self) -> F64 { @x.atan2(@y).to_degrees() }
pub fn Vector.dot(self, other: Vector) -> F64 { @x * other.x + @y * other.y }
pub fn Vector.length(self) -> F64 { @dot(self).sqrt() }
pub fn Vector.turned_right(self) -> Vector { Vector { x: @y, y: -@x } }
