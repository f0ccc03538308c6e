// How the spinning stone answers the player while it's in the air.
import ./tilt { Tilt }
import ./touch { Share }

// The stone is thrown at this tilt, and a fast spin draws it back there.
pub const resting_tilt = Tilt { nose: 19.0 }

const furthest_tilt = 70.0

pub data Stone {
  tilt: Tilt = resting_tilt,
  // In degrees a second.
  tipping: Tilt = Tilt {},
  // How far the stone has gone round in its wobble, in radians.
  wobble: F64 = 0.0,
}

// Each part of `push` is from -1 to 1.
pub fn Stone.steer(edit self, push: Tilt, spin: Share, seconds: F64) {
  faded = 1.0 - spin
  @wobble += (4.0 + 5.0 * spin) * seconds

  // The pull toward rest weakens with the spin, until the stone would rather fall over.
  righting = (resting_tilt - @tilt) * (2.6 - 4.6 * faded)
  wobbling = Tilt { nose: @wobble.cos(), edge: @wobble.sin() } * (70.0 * faded * faded)
  pushing = precessed(push, spin) * (75.0 + 45.0 * faded)

  lag = 0.04 + 0.1 * spin
  @tipping += (pushing + righting + wobbling - @tipping) * (seconds / lag)
  @tilt = within_limits(@tilt + @tipping * seconds)
}

// A gyroscope answers a push partly at right angles to it. Raising the nose also drops the right
// edge, and dropping the right edge also lowers the nose.
fn precessed(push: Tilt, spin: Share) -> Tilt {
  swing = (16.0 * spin).to_radians()
  push * swing.cos() + Tilt { nose: -push.edge, edge: push.nose } * swing.sin()
}

fn within_limits(tilt: Tilt) -> Tilt {
  Tilt {
    nose: tilt.nose.clamp(-furthest_tilt, furthest_tilt),
    edge: tilt.edge.clamp(-furthest_tilt, furthest_tilt),
  }
}

// A touch jolts the stone, and more so in chop or with little spin.
pub fn Stone.jolt(edit self, spin: Share, chop: F64) {
  strength = 70.0 * (1.0 - spin) + 90.0 * chop
  @tipping += Tilt { nose: -0.4, edge: (3.0 * @wobble).sin() } * strength
}
