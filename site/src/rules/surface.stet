import ./easing { ease, ease_rate }
import ./tilt { Tilt }
import ./vector { Vector }

// The water at one spot and one moment. The default is still water.
pub data Surface {
  height: F64 = 0.0,
  // This points uphill, and its length is the rise for each meter.
  slope: Vector = Vector {},
  // How strong a boat's wake is here, and how choppy it is. Each is 0 where there's none, and about
  // 1 at its strongest.
  wake: F64 = 0.0,
  chop: F64 = 0.0,
}

pub Surface is vector

pub fn Surface.is_still(self) -> Bool { self == Surface {} }

// Even the faintest edge of a wake counts.
pub fn Surface.is_in_wake(self) -> Bool {
  claim if @wake >= 0.0 { result == (@wake != 0.0) }

  @wake > 0.0
}

// The rise for each meter of water that slopes at 5 degrees.
const gentlest_face = (5.0).to_radians().tan()

// A wave's face may slope in any direction.
pub fn Surface.is_face(self) -> Bool { @slope.length() >= gentlest_face and @chop == 0.0 }

// These waves as they die away, from full strength where `share` is 1 to nothing where it's 0.
// `growth` is how much `share` rises for each meter. A wave that dies away slopes as it does so.
pub fn Surface.faded(self, share: F64, growth: Vector) -> Surface {
  var faded = self * ease(share)
  faded.slope += growth * (@height * ease_rate(share))
  faded
}

// The tilt of a stone that lay flat on this water. A ramp has its nose up, and a bank has an edge
// down.
pub fn Surface.tilt(self, heading: F64) -> Tilt {
  ahead = Vector.toward(heading)
  Tilt {
    nose: @slope.dot(ahead).atan().to_degrees(),
    edge: -@slope.dot(ahead.turned_right()).atan().to_degrees(),
  }
}
