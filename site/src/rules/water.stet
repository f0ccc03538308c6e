// The whole reservoir. The rules and the picture both read its surface and its edge from here.
import ./boat { Boat, wake_radius }
import ./coast { headland }
import ./patch { Patch }
import ./surface { Surface }
import ./vector { Vector }

// The near shore's line is at y = 0, and the far shore's is at y = `width`.
pub data Water { width: F64, boats: List<Boat> = [], patches: List<Patch> = [] }

pub fn Water.surface_at(self, place: Vector, seconds: F64) -> Surface {
  var surface = Surface {}
  for boat in @boats { surface += boat.wake_at(place, seconds) }
  for patch in @patches { surface += patch.surface_at(place, seconds) }
  surface
}

// Meters from the water's edge, which are negative on the water.
pub fn Water.inland(self, place: Vector) -> F64 {
  max(place.y - @width, -place.y) + headland(place.x, @width)
}

pub fn Water.is_land(self, place: Vector) -> Bool { @inland(place) >= 0.0 }

// Leaves out whatever can't reach the line through two places, which makes that line quicker to
// draw.
pub fn Water.along(self, from: Vector, to: Vector, seconds: F64) -> Water {
  across = (to - from).turned_right() / (to - from).length()
  Water {
    width: @width,
    boats: @boats.filter(
      boat => (boat.wake_middle(seconds) - from).dot(across).abs() < wake_radius
    ),
    // The extra millimeter allows for rounding at a patch's rim.
    patches: @patches.filter(
      patch => (patch.middle - from).dot(across).abs() < patch.radius + 0.001
    ),
  }
}
