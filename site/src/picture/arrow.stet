// The arrow at the edge of the screen, which points to a next gate that's out of sight.
import browser
import ../rules/run { Run }
import ../rules/vector { Vector }
import ../signs { Sign }
import ./camera { Camera, Point, Screen }
import ./gates { is_buoy_on_screen }
import ./pen { Pen, stroke_boldly, trace_line }

table Side | outward: F64 {
  left     | -1.0
  right    | 1.0
}

// These are in pixels.
const edge_gap = 8.0
const arrow_length = 14.0
const arrow_half_height = 8.0

fn arrow_side(camera: Camera, run: Run) -> Side? {
  claim if result is not none {
    run.ending is none and run.course.decisions.size < run.course.gates.size
  }

  if run.ending is not none { return none }
  gate = try run.course.next_gate()
  if is_buoy_on_screen(camera, gate.left()) or is_buoy_on_screen(camera, gate.right()) {
    return none
  }

  // Close up, a gate is wider than a phone's screen. A stone that's heading through needs no turn.
  if meters_to_right(run, gate.left()) < 0.0 < meters_to_right(run, gate.right()) { return none }
  if meters_to_right(run, gate.middle) < 0.0 { Side.left } else { Side.right }
}

// How far a place is from the line that the stone is flying along.
fn meters_to_right(run: Run, place: Vector) -> F64 {
  (place - run.place()).dot(Vector.toward(run.heading()).turned_right())
}

// At this height it's below the score and above the map, in any window.
fn arrow_tip(screen: Screen, side: Side) -> Point {
  middle = screen.width / 2.0
  Point { x: middle + side.outward * (middle - edge_gap), y: 0.45 * screen.height, scale: 1.0 }
}

pub fn draw_arrow(pen: Pen, camera: Camera, run: Run) {
  side = arrow_side(camera, run) else return
  tip = arrow_tip(camera.screen, side)
  back = tip.x - side.outward * arrow_length
  pen.begin_path()
  trace_line(pen, [
    Point { ..tip, x: back, y: tip.y - arrow_half_height },
    tip,
    Point { ..tip, x: back, y: tip.y + arrow_half_height },
  ])

  pen.close_path()
  stroke_boldly(pen, Sign.next.color)
  pen.fill_style = Sign.next.color
  pen.fill()
}
