// The stone itself, drawn far larger than life so that its tilt can be read.
import browser
import math { tau }
import ../rules/run { Run }
import ../rules/stone { resting_tilt }
import ../rules/tilt { Tilt }
import ../rules/vector { Vector }
import ./camera { Camera, Point }
import ./palette { Color, Palette }
import ./pen { Pen, fill_shape, glow }

const radius = 0.42
const thickness = 0.15
const slate = Color(0x7c828f)

// The stone's place and posture. `turn` is how far it has spun, in radians.
data Pebble { place: Vector, height: F64, ahead: Vector, tilt: Tilt, turn: F64 }

pub fn draw_pebble(pen: Pen, camera: Camera, palette: Palette, run: Run, idle_turn: F64) {
  // The true spin would be a blur. This slows from three turns a second as the spin fades.
  turn = F64(run.millis - run.hop.arc.start) * 0.036 * run.spin() + idle_turn
  ahead = Vector.toward(run.heading())
  pebble = Pebble {
    place: run.place(),
    height: run.height() + 0.08,
    ahead,
    tilt: run.stone.tilt,
    turn,
  }

  // Slices from the bottom up make a rounded rim, which is lit from above.
  for slice in 0..=7 {
    level = F64(slice) / 3.5 - 1.0
    shade = palette.depths.mix(slate.mix(palette.haze, 0.25), 0.09 + 0.13 * F64(slice))
    fill_shape(pen, pebble.outline(camera, 1.0 - 0.24 * level * level, level), shade.css())
  }

  if pebble.point(camera, 0.9 - turn, 0.3, 1.0) is some(at) {
    glow(pen, at, 0.62 * radius * at.scale, palette.haze, 0.55, squash: 0.6)
  }

  draw_markings(pen, camera, palette, pebble)
}

// The water shows through a ghost, and its glow lets it be seen from far off.
pub fn draw_ghost(pen: Pen, camera: Camera, palette: Palette, place: Vector, height: F64) {
  pebble = Pebble {
    place,
    height: height + 0.08,
    ahead: camera.ahead,
    tilt: resting_tilt,
    turn: 0.0,
  }

  at = camera.project(place, height: pebble.height) else return
  glow(pen, at, max(1.5 * radius * at.scale, 8.0), palette.light, 0.3, squash: 0.7)
  for level in [-1.0, 1.0] {
    fill_shape(pen, pebble.outline(camera, 0.95, level), palette.light.css(0.2))
  }
}

pub fn draw_shadow(pen: Pen, camera: Camera, run: Run, water_height: F64) {
  at = camera.project(run.place(), height: water_height) else return
  above = max(run.height() - water_height, 0.0)
  glow(
    pen,
    at,
    radius * (1.7 + above) * at.scale,
    Color(0x020810),
    0.8 / (1.0 + above),
    squash: 0.45,
  )
}

// A vein of quartz and a few specks show the spin.
fn draw_markings(pen: Pen, camera: Camera, palette: Palette, pebble: Pebble) {
  vein = [(0.5, 0.76), (1.0, 0.4), (2.0, 0.33), (2.7, 0.76), (2.15, 0.24), (0.85, 0.3)]
  corners = vein.map(((angle, reach)) => pebble.point(camera, angle, reach, 1.0))
  fill_shape(pen, corners, palette.light.css(0.75))
  for (angle, reach) in [(3.9, 0.5), (4.5, 0.3), (5.2, 0.58)] {
    at = pebble.point(camera, angle, reach, 1.0) else continue
    glow(pen, at, 0.05 * at.scale, palette.depths, 0.55, squash: 0.7)
  }
}

fn Pebble.outline(self, camera: Camera, reach: F64, level: F64) -> List<Point?> {
  List.filled_by(28, corner => @point(camera, tau * F64(corner) / 28.0, reach, level))
}

// A point of the stone, at `reach` of the way to its rim, and a `level` from -1 to 1 up through it.
fn Pebble.point(self, camera: Camera, angle: F64, reach: F64, level: F64) -> Point? {
  distance = radius * reach * (1.0 + 0.06 * (2.0 * angle).sin() + 0.035 * (3.0 * angle).cos())
  (right, front) = (distance * (angle + @turn).cos(), distance * (angle + @turn).sin())
  (tipped_right, up) = rotated(right, level * thickness / 2.0, -@tilt.edge)
  (tipped_front, tipped_up) = rotated(front, up, @tilt.nose)
  place = @place + @ahead * tipped_front + @ahead.turned_right() * tipped_right
  camera.project(place, height: @height + tipped_up)
}

fn rotated(along: F64, up: F64, degrees: F64) -> (F64, F64) {
  (sine, cosine) = (degrees.to_radians().sin(), degrees.to_radians().cos())
  (along * cosine - up * sine, along * sine + up * cosine)
}
