// Turns held keys and a dragged pointer into a push on the stone.
import ./rules/tilt { Tilt }

// A drag of this many pixels pushes as hard as a key does.
pub const full_drag = 56.0

// A drag works like a joystick that's put down where the drag began.
pub data Stick { pointer: Int, x: F64, y: F64, push: Tilt = Tilt {} }

var held_keys = Set<Text>()
pub var stick: Stick? = none

pub live push = limited(key_push() + (@stick?.push else Tilt {}))

fn key_push() -> Tilt {
  var sum = Tilt {}
  for code in @held_keys { sum += push_of(code) }
  sum
}

// These are the keys' places, so that W, A, S and D form a cross on any layout.
table push_of(code: Str) -> Tilt {
  "ArrowUp" or "KeyW"    => Tilt { nose: 1.0 }
  "ArrowDown" or "KeyS"  => Tilt { nose: -1.0 }
  "ArrowLeft" or "KeyA"  => Tilt { edge: -1.0 }
  "ArrowRight" or "KeyD" => Tilt { edge: 1.0 }
  else                   => Tilt {}
}

fn limited(tilt: Tilt) -> Tilt {
  Tilt { nose: tilt.nose.clamp(-1.0, 1.0), edge: tilt.edge.clamp(-1.0, 1.0) }
}

pub fn steers(event: KeyEvent) -> Bool { push_of(event.code) != Tilt {} }
pub fn hold_key(event: KeyEvent) { @held_keys.add(event.code) }
pub fn release_key(event: KeyEvent) { @held_keys.swap_remove(event.code) }

pub fn start_drag(event: PointerEvent) {
  is_second_finger = @stick is some(held) and held.pointer != event.id
  if event.button == 0 and not is_second_finger {
    @stick = Stick { pointer: event.id, x: event.x, y: event.y }
  }
}

pub fn drag(event: PointerEvent) {
  if edit @stick is some(held) and held.pointer == event.id {
    held.push = limited(Tilt { nose: held.y - event.y, edge: event.x - held.x } / full_drag)
  }
}

pub fn end_drag(event: PointerEvent) {
  if @stick?.pointer == event.id { @stick = none }
}

pub fn release_all() {
  @held_keys = Set<Text>()
  @stick = none
}
