// The gates on the water, each in the color of its sign.
import browser
import ../rules/course { Decision, Gate }
import ../rules/run { Run }
import ../rules/vector { Vector }
import ../signs { Sign, badge_radius, sign_of }
import ./camera { Camera, Point }
import ./pen { Pen, fill_circle, fill_shape, stroke_boldly, trace_line }

const ink = "#081020"
const buoy_radius = 0.22
const pole_height = 2.2

// In pixels, from a buoy to the middle of its gate's badge, and to the badge's far side.
const badge_gap = 12.0
pub const badge_reach = badge_gap + badge_radius

// Once the run is over, only the gates that it reached are shown.
fn shown_count(run: Run) -> Int {
  if run.ending is none { run.course.gates.size } else { run.course.decisions.size }
}

// A gate's line lies on the water, so the rings spread over it.
pub fn draw_gate_lines(pen: Pen, camera: Camera, run: Run) {
  for index, gate in run.course.gates[..shown_count(run)] {
    sign = sign_of(run.course, index)
    if sign != :ahead {
      stroke_between(pen, camera.project(gate.left()), camera.project(gate.right()), sign)
    }
  }
}

pub fn draw_gates(pen: Pen, camera: Camera, run: Run) {
  course = run.course
  for index in reverse 0..shown_count(run) {
    (gate, sign) = (course.gates[index], sign_of(course, index))
    if sign == :next { draw_poles(pen, camera, gate) }
    for place in [gate.left(), gate.right()] { draw_buoy(pen, camera, place, sign) }
    if course.decisions.get(index) is some(decision)
        and badge_point(camera, gate, decision) is some(at) {
      draw_badge(pen, at, sign)
    }
  }
}

// Only the next gate has poles, and a veil of light between them.
fn draw_poles(pen: Pen, camera: Camera, gate: Gate) {
  (left, right) = (camera.project(gate.left()), camera.project(gate.right()))
  top_left = camera.project(gate.left(), height: pole_height)
  top_right = camera.project(gate.right(), height: pole_height)
  fill_shape(pen, [left, top_left, top_right, right], "rgb(255 255 255 / 0.12)")
  stroke_between(pen, left, top_left, :next)
  stroke_between(pen, right, top_right, :next)
}

fn stroke_between(pen: Pen, from: Point?, to: Point?, sign: Sign) {
  pen.begin_path()
  trace_line(pen, [from, to])
  stroke_boldly(pen, sign.color)
}

fn draw_buoy(pen: Pen, camera: Camera, place: Vector, sign: Sign) {
  at = camera.project(place) else return
  fill_circle(pen, at, buoy_pixels(at) + 1.0, ink)
  fill_circle(pen, at, buoy_pixels(at), sign.color)
}

fn buoy_pixels(at: Point) -> F64 { max(buoy_radius * at.scale, 2.2) }

// Part of a buoy counts too.
pub fn is_buoy_on_screen(camera: Camera, place: Vector) -> Bool {
  at = camera.project(place) else return false
  radius = buoy_pixels(at)
  -radius < at.x < camera.screen.width + radius and -radius < at.y < camera.screen.height + radius
}

// The badge goes beyond the buoy that's further from the stone's path, to keep it off the rings.
pub fn badge_point(camera: Camera, gate: Gate, decision: Decision) -> Point? {
  middle = try camera.project(gate.middle)
  buoy =
    try camera.project(if decision.place.x > gate.middle.x { gate.left() } else { gate.right() })
  outward = Vector { x: buoy.x - middle.x, y: buoy.y - middle.y }
  offset = outward * (badge_gap / outward.length())
  Point { ..buoy, x: buoy.x + offset.x, y: buoy.y + offset.y }
}

fn draw_badge(pen: Pen, at: Point, sign: Sign) {
  fill_circle(pen, at, badge_radius, sign.color)
  pen.save()
  pen.stroke_style = ink
  pen.line_width = 1
  pen.stroke()
  pen.translate(at.x, at.y)
  pen.line_width = 2
  pen.stroke(Path2D(sign.glyph))
  pen.restore()
}
