// The whole reservoir. The rules and the picture both read its surface from here.
import ./boat { Boat }
import ./patch { Patch }
import ./surface { Surface }
import ./vector { Vector }

// The near shore is at y = 0, and the far shore is at y = `width`.
pub data Water { width: F64, boats: List<Boat> = [], patches: List<Patch> = [] }

pub fn Water.surface_at(self, place: Vector, seconds: F64) -> Surface {
  var surface = Surface {}
  for boat in @boats { surface += boat.wake_at(place, seconds) }
  for patch in @patches { surface += patch.surface_at(place, seconds) }
  surface
}
