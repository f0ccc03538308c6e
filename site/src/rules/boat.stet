// A boat, and the V of waves that it leaves.
import math { tau }
import ./surface { Surface }
import ./vector { Vector }

pub const hull_length = 4.6
const hull_width = 1.7
const boat_speed = 1.3

// A run can last any time, so a boat sails for only so long, and then coasts to a stop.
const sailing_seconds = 120.0
const coasting_seconds = 8.0

// Outlines from above, with the bow toward y, in shares of half the boat's width and length. Each
// goes clockwise, and has no dents.
const hull: List<(F64, F64)> = [
  (0.0, 1.0), (0.65, 0.6), (1.0, 0.0), (0.85, -1.0), (-0.85, -1.0), (-1.0, 0.0), (-0.65, 0.6),
]

const cabin: List<(F64, F64)> = [(0.5, 0.3), (0.65, -0.35), (-0.65, -0.35), (-0.5, 0.3)]

// A boat is a stack of bands, which the picture draws and the stone can hit. Each is `taper` times
// as large at the bottom as at the top.
pub table Band | outline: List<(F64, F64)> | bottom: F64 | top: F64 | taper: F64 {
  side         | hull                      | 0.0         | 0.45     | 0.82
  rail         | hull                      | 0.45        | 0.58     | 1.0
  sill         | cabin                     | 0.58        | 0.72     | 1.0
  windows      | cabin                     | 0.72        | 1.02     | 1.0
  roof         | cabin                     | 1.02        | 1.12     | 1.1
}

// From the middle of a boat to each corner of this band's top.
pub fn Band.spokes(self, bow: Vector) -> List<Vector> {
  @outline.map(((across, along)) => {
    bow.turned_right() * (across * hull_width / 2.0) + bow * (along * hull_length / 2.0)
  })
}

pub const wake_length = 36.0
const wavelength = 4.4
const tallest_crest = 0.17

// Each arm of the V is a band of three crests, which reaches this far to each side of its middle.
const arm_reach = 7.0

// Every wake spreads at Kelvin's angle, whose sine is a third.
const spread_sine = 1.0 / 3.0
const spread_cosine = (8.0 / 9.0).sqrt()

// `bow` is a direction, of length 1.
pub data Boat { start: Vector, bow: Vector }

pub fn Boat.place(self, seconds: F64) -> Vector { @start + @bow * meters_sailed(seconds) }

fn meters_sailed(seconds: F64) -> F64 {
  claim if seconds <= 120.0 { result == 1.3 * seconds }
  claim if seconds >= 128.0 { result == 1.3 * 124.0 }

  if seconds <= sailing_seconds { return boat_speed * seconds }
  coasted = min(seconds - sailing_seconds, coasting_seconds)
  boat_speed * (sailing_seconds + coasted - coasted * coasted / (2.0 * coasting_seconds))
}

pub fn Boat.is_hit(self, place: Vector, height: F64, seconds: F64) -> Bool {
  offset = place - @place(seconds)
  if offset.length() > hull_length { return false }

  // In a trough, the lowest band goes on down.
  band = Band.all.first_where(it => height < it.top) else return false
  rise = max((height - band.bottom) / (band.top - band.bottom), 0.0)
  spot = offset / (band.taper + (1.0 - band.taper) * rise)
  spokes = band.spokes(@bow)
  for corner, from in spokes {
    to = spokes[(corner + 1) % spokes.size]
    if (spot - from).dot((to - from).turned_right()) <= 0.0 { return false }
  }

  true
}

// The middle of a circle of `wake_radius` that holds the whole wake.
pub fn Boat.wake_middle(self, seconds: F64) -> Vector {
  @place(seconds) - @bow * (0.6 * wake_length)
}

pub const wake_radius = 0.72 * wake_length

pub fn Boat.wake_at(self, place: Vector, seconds: F64) -> Surface {
  offset = place - @place(seconds)
  behind = -offset.dot(@bow)
  if behind <= 0.0 or behind >= wake_length { return Surface {} }

  sideways = @bow.turned_right() * spread_cosine
  forward = @bow * spread_sine
  (arm(offset, forward + sideways) + arm(offset, forward - sideways))
    .faded(behind / 7.0, -@bow / 7.0)
    .faded((wake_length - behind) / 12.0, @bow / 12.0)
}

// `outward` is the way that this arm's crests travel.
fn arm(offset: Vector, outward: Vector) -> Surface {
  distance = offset.dot(outward)
  across = distance / arm_reach
  if across.abs() >= 1.0 { return Surface {} }

  band = 1.0 - across * across
  phase = distance * (tau / wavelength)
  (sine, cosine) = (phase.sin(), phase.cos())
  rise = -band * (band * sine * (tau / wavelength) + 4.0 * across * cosine / arm_reach)
  Surface {
    height: tallest_crest * band * band * cosine,
    slope: outward * (tallest_crest * rise),
    wake: band,
  }
}
