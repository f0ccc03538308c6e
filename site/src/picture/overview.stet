// The view at the end of a run, which pulls back until it holds every ring and each gate reached.
import ../play { Play }
import ../rules/easing { ease }
import ../rules/run { Run }
import ../rules/vector { Vector }
import ../signs { badge_radius }
import ./camera { Camera, Pose, Screen }
import ./gates { badge_point, badge_reach }
import ./splashes { reach_of }

const margin = badge_reach + 2.0

// How tall a ring has to look, as a share of its width. The nearest is kept rounder than the
// furthest, which leaves room for the rest between them.
const flattest_near_ring = 0.45
const flattest_far_ring = 0.22

// The camera watches the last splash for a moment before it rises.
const pause_seconds = 0.7
const rise_seconds = 2.6

// How far the toolbar reaches down the screen, and the result's card up it. The card reaches 0
// before it has appeared, and is none while the player has it hidden.
pub data Overlay { toolbar: F64 = 54.0, card: F64? = 0.0 }

pub fn pose_for(play: Play, screen: Screen, is_calm: Bool, overlay: Overlay = Overlay {}) -> Pose {
  chase = play.chase_pose()
  progress = (play.seconds_since_end - pause_seconds) / rise_seconds
  if progress <= 0.0 { return chase }

  wide = overview(play.run, screen, overlay: overlay)
  if is_calm { return wide }

  // The stone may have turned right round, and the camera should take the short way back.
  turns = ((chase.heading - wide.heading) / 360.0).round()
  start = Pose { ..chase, heading: chase.heading - 360.0 * turns }
  start + (wide - start) * ease(progress)
}

// How much of the foot of the screen is left for the result, if its text is of the usual size.
pub fn result_height(screen: Screen) -> F64 {
  if screen.width >= 480.0 and screen.height <= 520.0 {
    min(160.0, 0.7 * screen.height)
  } else if screen.width <= 640.0 {
    // Here the card is stacked, and can be this tall however short the window is.
    min((0.55 * screen.height).clamp(220.0, 300.0), 0.7 * screen.height)
  } else if screen.width <= 900.0 {
    200.0
  } else {
    170.0
  }
}

// The rings have to be between these two heights on the screen.
data Strip { top: F64, bottom: F64 }

fn strip_for(screen: Screen, overlay: Overlay) -> Strip {
  // Larger text makes a taller card, which the style sheet keeps to 70% of the screen.
  foot = overlay.card.map(card => max(result_height(screen), min(card, 0.7 * screen.height)))
  room = screen.height - (foot else 0.0)
  Strip {
    top: max(0.08 * screen.height, min(overlay.toolbar + 2.0, 0.6 * room)),
    bottom: room - max(0.07 * room, min(badge_reach, 0.2 * room)),
  }
}

// Finds the lowest camera that sees it all. A wide screen looks at the trail from one side, and a
// tall one looks down along it.
fn overview(run: Run, screen: Screen, overlay: Overlay = Overlay {}) -> Pose {
  strip = strip_for(screen, overlay)
  (slant, sky) = if screen.width > screen.height { (82.0, 0.17) } else { (10.0, -0.4) }

  // Rings look flat near the horizon, so a short window gives up its sky.
  drop = flattest_near_ring * screen.focal_length()
  horizon = min(sky, (strip.bottom - drop) / screen.height)
  heading = run.place().heading() + slant
  outline = outline_of(run)
  var height = 6.0
  loop {
    pose = Pose { place: Vector {}, height, heading, horizon }
    if framed(outline, pose, screen, strip) is some(found)
        and not hides_a_badge(Camera(found, screen), run, strip) {
      return found
    }

    height *= 1.03
  }
}

// A badge stands out from its buoy, so it can be under the toolbar, which is about twice as wide as
// it's high. That's put up with where the strip is too thin for a badge.
fn hides_a_badge(camera: Camera, run: Run, strip: Strip) -> Bool {
  left = camera.screen.width - 2.0 * strip.top
  bottom = min(strip.top, strip.bottom - badge_reach - 1.0)
  for index, decision in run.course.decisions {
    at = badge_point(camera, run.course.gates[index], decision) else continue
    if at.x + badge_radius > left and at.y - badge_radius < bottom { return true }
  }

  false
}

// The corners of a square round each touch's rings, the buoys reached, and where the stone stopped.
fn outline_of(run: Run) -> List<Vector> {
  corners = [(1.0, 1.0), (1.0, -1.0), (-1.0, 1.0), (-1.0, -1.0)]
  reached = run.course.gates[..run.course.decisions.size]
  [run.place()]
    + reached.flat_map(gate => [gate.left(), gate.right()])
    + run.touches.flat_map(touch => {
      corners.map(((x, y)) => touch.arrival.place + Vector { x, y } * reach_of(touch))
    })
}

// Slides the camera back until the nearest place is just above the result, and then sideways.
// Returns none if the places don't all fit on the screen from this height.
fn framed(places: [Vector], pose: Pose, screen: Screen, strip: Strip) -> Pose? {
  camera = Camera(pose, screen)
  right = camera.ahead.turned_right()
  room_below = strip.bottom - camera.horizon
  depths = places.map(place => camera.depth_of(place))
  back = camera.focal_length * pose.height / room_below - (depths.min() else 0.0)
  roundness = pose.height / (back + (depths.max() else 0.0))
  top = camera.horizon + camera.focal_length * roundness
  if roundness < flattest_far_ring or top < strip.top { return none }

  spread = max(screen.width / 2.0 - margin, 1.0) / camera.focal_length
  var leftmost = -F64.infinity(), rightmost = F64.infinity()
  for place in places {
    room_beside = spread * (camera.depth_of(place) + back)
    leftmost = max(leftmost, place.dot(right) - room_beside)
    rightmost = min(rightmost, place.dot(right) + room_beside)
  }

  if leftmost > rightmost { return none }
  Pose { ..pose, place: right * ((leftmost + rightmost) / 2.0) - camera.ahead * back }
}
