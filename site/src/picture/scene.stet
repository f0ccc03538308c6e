// Draws one frame, from back to front.
import browser
import ../outlook { Landing, landing_of }
import ../play { Play }
import ./arrow { draw_arrow }
import ./backdrop { Backdrop }
import ./boats { draw_boats }
import ./camera { Camera }
import ./gates { draw_gate_lines, draw_gates }
import ./guide { draw_guide, draw_rim }
import ./palette { Palette }
import ./pebble { draw_ghost, draw_pebble, draw_shadow }
import ./pen { Pen }
import ./splashes { draw_replay, draw_rings, draw_spray }

pub fn draw_scene(
  pen: Pen,
  backdrop: Backdrop,
  camera: Camera,
  palette: Palette,
  play: Play,
  detail: F64,
) {
  // Every frame has the rings, however the run has ended.
  claim draw_rings called

  backdrop.draw(pen, camera, palette.in_hindsight(play.hindsight()), play, detail)
  draw_gate_lines(pen, camera, play.run)
  draw_rings(pen, camera, palette, play)
  draw_boats(pen, camera, palette, play.run.water, play.water_seconds())
  draw_gates(pen, camera, play.run)
  draw_spray(pen, camera, palette, play)
  if play.ghost_spot() is some((place, height)) { draw_ghost(pen, camera, palette, place, height) }
  match play.run.ending {
    none => {
      below = play.run.water.surface_at(play.run.place(), play.water_seconds())
      draw_shadow(pen, camera, play.run, below.height)
      landing = if play.run.millis > 0 { landing_of(play.run) } else { Landing {} }
      draw_guide(pen, camera, play.run, landing)
      draw_pebble(pen, camera, palette, play.run, play.clock)

      // This goes over the stone, which would otherwise hide the marker just before each touch.
      if landing.marker is some(marker) { draw_rim(pen, camera, marker) }
      draw_arrow(pen, camera, play.run)
    }
    some(:crossed | :came_back | :ran_aground) => draw_pebble(pen, camera, palette, play.run, 0.0)
    some(:sank(_) | :hit_boat) => {}
  }

  // This goes over everything, so that a touch lights up even under a buoy or a boat.
  draw_replay(pen, camera, palette, play)
}
