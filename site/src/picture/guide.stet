// Marks where the stone will touch, and where it would go from there with its present tilt.
import browser
import ../outlook { Landing, Mark, ring_for }
import ../rules/hop { Hop }
import ../rules/run { Run }
import ../rules/vector { Vector }
import ../signs { Sign }
import ./camera { Camera }
import ./pen { Pen, fill_circle, stroke_boldly, trace_line, trace_ring }

const marker_radius = 0.55
const diamond_reach = 1.0
const millis_between_dots = 36

pub fn draw_guide(pen: Pen, camera: Camera, run: Run, landing: Landing) {
  Mark { arrival, outlook } = landing.marker else return
  (place, height, color) = (arrival.place, arrival.surface.height, outlook.color)
  pen.stroke_style = color
  if landing.touch?.outcome is some(:skipped(leaving)) {
    draw_next_hop(pen, camera, run, Hop.after(arrival, leaving, run.water), color)
  }

  pen.fill_style = color
  pen.begin_path()
  trace_ring(pen, camera, place, height, marker_radius)
  pen.global_alpha = 0.55
  pen.fill()

  // An outer ring closes on the marker as the touch comes.
  pen.begin_path()
  trace_ring(pen, camera, place, height, marker_radius + 0.0016 * F64(run.hop.end - run.millis))
  pen.line_width = 1.5
  pen.stroke()
  pen.global_alpha = 1
}

// A spot on a wave's face has the diamond of a carved gate round it.
pub fn draw_rim(pen: Pen, camera: Camera, mark: Mark) {
  Mark { arrival, outlook } = mark
  (place, height) = (arrival.place, arrival.surface.height)
  pen.begin_path()
  trace_ring(pen, camera, place, height, marker_radius)
  stroke_boldly(pen, outlook.color)
  if not arrival.surface.is_face() { return }

  pen.begin_path()
  trace_line(pen, [0.0, 90.0, 180.0, 270.0, 0.0].map(turn => {
    camera.project(
      place + Vector.toward(arrival.motion.heading + turn) * diamond_reach,
      height: height,
    )
  }))

  stroke_boldly(pen, Sign.carved.color)
}

fn draw_next_hop(pen: Pen, camera: Camera, run: Run, hop: Hop, color: Str) {
  for millis in hop.arc.start + millis_between_dots..hop.end by millis_between_dots {
    dot = camera.project(hop.arc.place_at(millis), height: hop.arc.height_at(millis)) else continue
    fill_circle(pen, dot, (0.035 * dot.scale).clamp(1.2, 3.0), color)
  }

  draw_rim(pen, camera, ring_for(hop, run.water))
}
