// Marks where the stone will touch, and where it would go from there with its present tilt.
import browser
import ../outlook { Outlook, outlook_of }
import ../rules/hop { Hop, Obstacle }
import ../rules/run { Run }
import ../rules/tilt { Tilt }
import ../rules/touch { Arrival, Touch }
import ../rules/verdict { best_nose }
import ./camera { Camera }
import ./pen { Pen, fill_circle, trace_ring }

const marker_radius = 0.55
const millis_between_dots = 36

pub fn draw_guide(pen: Pen, camera: Camera, run: Run) {
  touch = run.forecast() else return
  color = outlook_of(touch).color
  (place, height) = (touch.arrival.place, touch.arrival.surface.height)
  if touch.outcome is :skipped(leaving) {
    draw_next_hop(pen, camera, run, Hop.after(touch.arrival, leaving, run.water), color)
  }

  pen.fill_style = color
  pen.begin_path()
  trace_ring(pen, camera, place, height, marker_radius)
  stroke_boldly(pen, color)
  pen.global_alpha = 0.55
  pen.fill()

  // An outer ring closes on the marker as the touch comes.
  pen.begin_path()
  trace_ring(pen, camera, place, height, marker_radius + 0.0016 * F64(run.hop.end - run.millis))
  pen.line_width = 1.5
  pen.stroke()
  pen.global_alpha = 1
}

fn draw_next_hop(pen: Pen, camera: Camera, run: Run, hop: Hop, color: Str) {
  for millis in hop.arc.start + millis_between_dots..hop.end by millis_between_dots {
    dot = camera.project(hop.arc.place_at(millis), height: hop.arc.height_at(millis)) else continue
    fill_circle(pen, dot, (0.035 * dot.scale).clamp(1.2, 3.0), color)
  }

  arrival = hop.arrival(run.water, Tilt {})
  pen.begin_path()
  trace_ring(pen, camera, arrival.place, arrival.surface.height, marker_radius)
  stroke_boldly(pen, best_outlook(hop.obstacle, arrival).color)
}

// There's time to tip the stone before it gets there, so this supposes that it's tipped well.
fn best_outlook(obstacle: Obstacle, arrival: Arrival) -> Outlook {
  match obstacle {
    :far_shore => :clean
    :near_shore | :boat => :sink
    :water => outlook_of(Touch(Arrival {
      ..arrival,
      tilt: arrival.water_tilt() + Tilt { nose: best_nose },
    }))
  }
}

// A dark edge lets a gold ring show on a gold crest.
fn stroke_boldly(pen: Pen, color: Str) {
  pen.stroke_style = "rgb(8 16 32 / 0.5)"
  pen.line_width = 5
  pen.stroke()
  pen.stroke_style = color
  pen.line_width = 2.5
  pen.stroke()
}
