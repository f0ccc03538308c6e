// A round patch of water that the wind has stirred up.
import math { tau }
import ./surface { Surface }
import ./vector { Vector }

// A swell is a row of smooth waves that travel in one direction.
pub type Waves = chop | swell(direction: Vector)

pub data Patch { middle: Vector, radius: F64, waves: Waves }

pub fn Patch.surface_at(self, place: Vector, seconds: F64) -> Surface {
  offset = place - @middle
  inside = 1.0 - offset.dot(offset) / (@radius * @radius)
  if inside <= 0.0 { return Surface {} }

  (waves, sharpness) = match @waves {
    :chop => (chop(offset, seconds), 3.0)
    :swell(direction) => (wave(offset.dot(direction) - seconds, direction, 5.5, 0.15), 1.5)
  }

  inward = offset * (-2.0 / (@radius * @radius))
  waves.faded(inside * sharpness, inward * sharpness)
}

// Three short waves that cross each other make a jumble.
fn chop(offset: Vector, seconds: F64) -> Surface {
  var surface = Surface { chop: 1.0 }
  for (direction, length) in crossing_waves {
    surface += wave(offset.dot(direction) - 1.2 * seconds, direction, length, 0.011 * length)
  }

  surface
}

const crossing_waves = [
  (Vector.toward(165.0), 1.7),
  (Vector.toward(230.0), 1.3),
  (Vector.toward(110.0), 0.9),
]

fn wave(distance: F64, direction: Vector, length: F64, height: F64) -> Surface {
  phase = distance * (tau / length)
  Surface {
    height: height * phase.cos(),
    slope: direction * (-height * phase.sin() * tau / length),
  }
}
