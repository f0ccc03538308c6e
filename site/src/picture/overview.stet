// The view at the end of a run, which pulls back until it holds every ring and each gate reached.
import ../play { Play }
import ../rules/easing { ease }
import ../rules/run { Run }
import ../rules/vector { Vector }
import ../signs { badge_radius }
import ./camera { Camera, Pose, Screen }
import ./gates { badge_point, badge_reach }
import ./room { Corner, Overlay, Room }
import ./splashes { reach_of }

const margin = badge_reach + 2.0

// How tall a ring has to look, as a share of its width. The nearest is kept rounder than the
// furthest, which leaves room for the rest between them.
const flattest_near_ring = 0.45
const flattest_far_ring = 0.22

// The camera watches the last splash for a moment before it rises.
const pause_seconds = 0.7
const rise_seconds = 2.6

pub fn pose_for(play: Play, screen: Screen, is_calm: Bool, overlay: Overlay = Overlay {}) -> Pose {
  chase = play.chase_pose()
  progress = (play.seconds_since_end - pause_seconds) / rise_seconds
  if progress <= 0.0 { return chase }

  wide = overview(play.run, screen, overlay: overlay)
  if is_calm { return wide }

  // The stone may have turned right round, and the camera should take the short way back.
  turns = ((chase.heading - wide.heading) / 360.0).round()
  start = Pose { ..chase, heading: chase.heading - 360.0 * turns }
  start + (wide - start) * ease(progress)
}

// Finds the lowest camera that sees it all. A wide screen looks at the trail from one side, and a
// tall one looks down along it.
fn overview(run: Run, screen: Screen, overlay: Overlay = Overlay {}) -> Pose {
  room = Room(screen, overlay)
  (slant, sky) = if screen.width > screen.height { (82.0, 0.17) } else { (10.0, -0.4) }

  // Rings look flat near the horizon, so a short window gives up its sky.
  drop = flattest_near_ring * screen.focal_length()
  horizon = min(sky, (room.bottom - drop) / screen.height)
  heading = run.place().heading() + slant
  outline = outline_of(run)
  var height = 6.0
  loop {
    pose = Pose { place: Vector {}, height, heading, horizon }
    if framed(outline, pose, screen, room) is some(found)
        and not hides_a_badge(Camera(found, screen), run, room.toolbar_corner) {
      return found
    }

    height *= 1.03
  }
}

fn hides_a_badge(camera: Camera, run: Run, corner: Corner) -> Bool {
  for index, decision in run.course.decisions {
    at = badge_point(camera, run.course.gates[index], decision) else continue
    if at.x + badge_radius > corner.left and at.y - badge_radius < corner.bottom { return true }
  }

  false
}

// The corners of a square round each touch's rings, the buoys reached, and where the stone stopped.
fn outline_of(run: Run) -> List<Vector> {
  corners = [(1.0, 1.0), (1.0, -1.0), (-1.0, 1.0), (-1.0, -1.0)]
  reached = run.course.gates[..run.course.decisions.size]
  [run.place()]
    + reached.flat_map(gate => [gate.left(), gate.right()])
    + run.touches.flat_map(touch => {
      corners.map(((x, y)) => touch.arrival.place + Vector { x, y } * reach_of(touch))
    })
}

// Slides the camera back until the nearest place is just above the result, and then sideways.
// Returns none if the places don't all fit on the screen from this height.
fn framed(places: [Vector], pose: Pose, screen: Screen, room: Room) -> Pose? {
  camera = Camera(pose, screen)
  right = camera.ahead.turned_right()
  below_horizon = room.bottom - camera.horizon
  depths = places.map(place => camera.depth_of(place))
  back = camera.focal_length * pose.height / below_horizon - (depths.min() else 0.0)
  roundness = pose.height / (back + (depths.max() else 0.0))
  top = camera.horizon + camera.focal_length * roundness
  if roundness < flattest_far_ring or top < room.top { return none }

  spread = max(screen.width / 2.0 - margin, 1.0) / camera.focal_length
  var leftmost = -F64.infinity(), rightmost = F64.infinity()
  for place in places {
    half_view = spread * (camera.depth_of(place) + back)
    leftmost = max(leftmost, place.dot(right) - half_view)
    rightmost = min(rightmost, place.dot(right) + half_view)
  }

  if leftmost > rightmost { return none }
  Pose { ..pose, place: right * ((leftmost + rightmost) / 2.0) - camera.ahead * back }
}
