// Marks where the stone will touch, and where it would go from there with its present tilt.
import browser
import ../outlook { Outlook, outlook_of }
import ../rules/hop { Hop, Obstacle }
import ../rules/run { Run }
import ../rules/tilt { Tilt }
import ../rules/touch { Arrival, Touch }
import ../rules/vector { Vector }
import ../rules/verdict { best_nose }
import ../signs { Sign }
import ./camera { Camera }
import ./pen { Pen, fill_circle, stroke_boldly, trace_line, trace_ring }

const marker_radius = 0.55
const diamond_reach = 1.0
const millis_between_dots = 36

// Where the marker goes, and its color. A hop that ends on a boat or a shore has none.
fn marker_of(run: Run) -> (Arrival, Outlook)? {
  claim if run.hop.obstacle == :headland { result is some((_, :sink)) }

  if run.hop.obstacle == :headland { return (run.hop.arrival(run.water, run.stone.tilt), :sink) }
  run.forecast().map(touch => (touch.arrival, outlook_of(touch)))
}

pub fn draw_guide(pen: Pen, camera: Camera, run: Run) {
  (arrival, outlook) = marker_of(run) else return
  (place, height, color) = (arrival.place, arrival.surface.height, outlook.color)
  pen.stroke_style = color
  if run.forecast()?.outcome is some(:skipped(leaving)) {
    draw_next_hop(pen, camera, run, Hop.after(arrival, leaving, run.water), color)
  }

  pen.fill_style = color
  pen.begin_path()
  trace_ring(pen, camera, place, height, marker_radius)
  pen.global_alpha = 0.55
  pen.fill()

  // An outer ring closes on the marker as the touch comes.
  pen.begin_path()
  trace_ring(pen, camera, place, height, marker_radius + 0.0016 * F64(run.hop.end - run.millis))
  pen.line_width = 1.5
  pen.stroke()
  pen.global_alpha = 1
}

// This goes over the stone, which would otherwise hide the marker just before each touch.
pub fn draw_marker_rim(pen: Pen, camera: Camera, run: Run) {
  (arrival, outlook) = marker_of(run) else return
  draw_rim(pen, camera, arrival, outlook)
}

// A spot on a wave's face has the diamond of a carved gate round it.
fn draw_rim(pen: Pen, camera: Camera, arrival: Arrival, outlook: Outlook) {
  (place, height) = (arrival.place, arrival.surface.height)
  pen.begin_path()
  trace_ring(pen, camera, place, height, marker_radius)
  stroke_boldly(pen, outlook.color)
  if not arrival.surface.is_face() { return }

  pen.begin_path()
  trace_line(pen, [0.0, 90.0, 180.0, 270.0, 0.0].map(turn => {
    camera.project(
      place + Vector.toward(arrival.motion.heading + turn) * diamond_reach,
      height: height,
    )
  }))

  stroke_boldly(pen, Sign.carved.color)
}

fn draw_next_hop(pen: Pen, camera: Camera, run: Run, hop: Hop, color: Str) {
  for millis in hop.arc.start + millis_between_dots..hop.end by millis_between_dots {
    dot = camera.project(hop.arc.place_at(millis), height: hop.arc.height_at(millis)) else continue
    fill_circle(pen, dot, (0.035 * dot.scale).clamp(1.2, 3.0), color)
  }

  arrival = hop.arrival(run.water, Tilt {})
  draw_rim(pen, camera, arrival, best_outlook(hop.obstacle, arrival))
}

// There's time to tip the stone before it gets there, so this supposes that it's tipped well.
fn best_outlook(obstacle: Obstacle, arrival: Arrival) -> Outlook {
  match obstacle {
    :far_shore => :clean
    :near_shore | :headland | :boat => :sink
    :water => outlook_of(Touch(Arrival {
      ..arrival,
      tilt: arrival.water_tilt() + Tilt { nose: best_nose },
    }))
  }
}
