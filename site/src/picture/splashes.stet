// The rings and the spray that each touch leaves. Both are worked out from the touch's age alone.
import browser
import ../outlook { outlook_of }
import ../play { Play }
import ../rules/touch { Touch }
import ../rules/vector { Vector }
import ./camera { Camera }
import ./palette { Color, Palette, gold }
import ./pen { Pen, fill_circle, glow, ring, scatter, trace_line }

const rings_per_touch = 4
const spray_seconds = 1.3

// In pixels. The last touches of a long run are tiny from above, and still have to light up.
const smallest_glow = 16.0

// How far a touch's rings spread before they fade, in meters.
pub fn reach_of(touch: Touch) -> F64 {
  if touch.is_skip() { 0.6 + 0.45 * touch.arrival.motion.speed } else { 6.0 }
}

// How far each ring has gone, as a share of its reach. New rings keep welling up as old ones fade.
fn ring_shares(age: F64) -> List<F64> {
  spread = 0.03 + 0.8 * (1.0 - (-age / 0.9).exp()) + 0.09 * age
  List
    .filled_by(rings_per_touch, older => spread - F64(older) / F64(rings_per_touch))
    .filter(share => share > 0.0)
    .map(share => share.floor_mod(1.0))
}

fn color_of(touch: Touch, palette: Palette) -> Color {
  if touch.is_lift() { gold } else { palette.light }
}

pub fn draw_rings(pen: Pen, camera: Camera, palette: Palette, play: Play) {
  // No touch is left out, however old.
  claim every index in 0..play.run.touches.size { draw_rings_of(index: index) called }

  for index in 0..play.run.touches.size { draw_rings_of(pen, camera, palette, play, index) }
}

fn draw_rings_of(pen: Pen, camera: Camera, palette: Palette, play: Play, index: Int) {
  touch = play.run.touches[index]
  (place, height, reach) = (touch.arrival.place, touch.arrival.surface.height, reach_of(touch))
  depth = camera.depth_of(place)
  if depth < -reach { return }

  // Small rings get fine lines, or a string of them would merge into a stripe.
  size = reach * camera.focal_length / max(depth, 5.0)
  pen.line_width = (0.028 * size + play.hindsight() * min(0.07 * size, 1.0)).clamp(0.55, 2.6)

  // In the last view, each touch has the color that its marker had, and its rings fade later.
  color = color_of(touch, palette).mix(Color.from_css(outlook_of(touch).color), play.hindsight())
  for share in ring_shares(play.age_of(touch)) {
    pen.stroke_style = color.css(0.9 * (1.0 - share.pow(2.0 + 2.0 * play.hindsight())))
    pen.begin_path()
    trace_line(pen, ring(place, reach * share.pow(1.5)).map(rim => {
      if play.run.water.is_land(rim) { none } else { camera.project(rim, height: height) }
    }))

    pen.stroke()
  }
}

pub fn draw_replay(pen: Pen, camera: Camera, palette: Palette, play: Play) {
  for index, touch in play.run.touches {
    age = play.seconds_since_replay(index)
    if age < 0.0 or age >= 1.0 { continue }

    at = camera.project(touch.arrival.place, height: touch.arrival.surface.height) else continue
    squash = min(camera.height / camera.depth_of(touch.arrival.place), 1.0)
    glow(
      pen,
      at,
      max(1.2 * reach_of(touch) * at.scale, smallest_glow),
      color_of(touch, palette),
      1.0 - age,
      squash: squash,
    )
  }
}

pub fn draw_spray(pen: Pen, camera: Camera, palette: Palette, play: Play) {
  for index, touch in play.run.touches {
    age = play.age_of(touch)
    if age >= spray_seconds { continue }

    color = color_of(touch, palette)
    if camera.project(touch.arrival.place, height: touch.arrival.surface.height) is some(at) {
      glow(pen, at, (0.7 + 2.0 * age) * at.scale, color, max(0.8 - 2.0 * age, 0.0), squash: 0.45)
    }

    fill = color.css(0.9 * (1.0 - age / spray_seconds))
    for drop in 0..60 { draw_drop(pen, camera, touch, age, 60 * index + drop, fill) }
  }
}

// A skip throws its spray forward in a fan, and a sinking throws it straight up.
fn draw_drop(pen: Pen, camera: Camera, touch: Touch, age: F64, drop: Int, color: Str) {
  motion = touch.arrival.motion
  (forward, upward) = if touch.is_skip() { (0.3 * motion.speed, 1.9) } else { (0.0, 3.2) }
  outward = Vector.toward(360.0 * scatter(drop, 1.0)) * (1.5 * scatter(drop, 2.0))
  velocity = Vector.toward(motion.heading) * (forward * scatter(drop, 3.0)) + outward
  rise = (upward * (0.3 + 0.7 * scatter(drop, 4.0)) - 2.45 * age) * age
  if rise < 0.0 { return }

  place = touch.arrival.place + velocity * age
  at = camera.project(place, height: touch.arrival.surface.height + rise) else return
  fill_circle(pen, at, min((0.006 + 0.016 * scatter(drop, 5.0)) * at.scale, 4.0), color)
}

expect ring_shares(0.0).size == 1 and ring_shares(2.0).size == 4 and ring_shares(600.0).size == 4
expect ring_shares(0.5)[0] < ring_shares(1.0)[0]
