// Water, touches and checks that several files' tests share.
import ./boat { Band }
import ./surface { Surface }
import ./tilt { Tilt }
import ./touch { Arrival, Motion, Touch }
import ./vector { Vector }
import ./water { Water }

// No throw gets across this.
pub const still = Water { width: 1000.0 }

// Water that rises by so many degrees ahead of a stone that's going straight across.
pub fn rising(degrees: F64, wake: F64 = 0.0) -> Surface {
  Surface { slope: Vector { y: degrees.to_radians().tan() }, wake }
}

pub fn touch_on(
  surface: Surface,
  tilt: Tilt,
  speed: F64 = 14.0,
  spin: F64 = 1.0,
  heading: F64 = 0.0,
) -> Touch {
  motion = Motion { speed, heading, climb: -10.0, spin }
  Touch(Arrival { millis: 0, place: Vector {}, surface, motion, tilt })
}

pub fn expect_boats_afloat(water: Water, seconds: F64) {
  for boat in water.boats {
    for spoke in Band.rail.spokes(boat.bow) {
      expect not water.is_land(boat.place(seconds) + spoke)
    }
  }
}
