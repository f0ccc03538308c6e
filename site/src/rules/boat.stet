// A boat, and the V of waves that it leaves.
import math { tau }
import ./surface { Surface }
import ./vector { Vector }

pub const hull_length = 4.6
pub const hull_width = 1.7
const deck_height = 0.9
const boat_speed = 1.3

pub const wake_length = 36.0
const wavelength = 4.4
const tallest_crest = 0.17

// Each arm of the V is a band of three crests, which reaches this far to each side of its middle.
const arm_reach = 7.0

// Every wake spreads at Kelvin's angle, whose sine is a third.
const spread_sine = 1.0 / 3.0
const spread_cosine = (8.0 / 9.0).sqrt()

// `bow` is a direction, of length 1.
pub data Boat { start: Vector, bow: Vector }

pub fn Boat.place(self, seconds: F64) -> Vector { @start + @bow * (boat_speed * seconds) }

pub fn Boat.is_hit(self, place: Vector, height: F64, seconds: F64) -> Bool {
  offset = place - @place(seconds)
  height < deck_height
    and offset.dot(@bow).abs() < hull_length / 2.0
    and offset.dot(@bow.turned_right()).abs() < hull_width / 2.0
}

// The middle of a circle of `wake_radius` that holds the whole wake.
pub fn Boat.wake_middle(self, seconds: F64) -> Vector {
  @place(seconds) - @bow * (0.6 * wake_length)
}

pub const wake_radius = 0.72 * wake_length

pub fn Boat.wake_at(self, place: Vector, seconds: F64) -> Surface {
  offset = place - @place(seconds)
  behind = -offset.dot(@bow)
  if behind <= 0.0 or behind >= wake_length { return Surface {} }

  sideways = @bow.turned_right() * spread_cosine
  forward = @bow * spread_sine
  (arm(offset, forward + sideways) + arm(offset, forward - sideways))
    .faded(behind / 7.0, -@bow / 7.0)
    .faded((wake_length - behind) / 12.0, @bow / 12.0)
}

// `outward` is the way that this arm's crests travel.
fn arm(offset: Vector, outward: Vector) -> Surface {
  distance = offset.dot(outward)
  across = distance / arm_reach
  if across.abs() >= 1.0 { return Surface {} }

  band = 1.0 - across * across
  phase = distance * (tau / wavelength)
  (sine, cosine) = (phase.sin(), phase.cos())
  rise = -band * (band * sine * (tau / wavelength) + 4.0 * across * cosine / arm_reach)
  Surface {
    height: tallest_crest * band * band * cosine,
    slope: outward * (tallest_crest * rise),
    wake: band,
  }
}
