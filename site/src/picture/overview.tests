import ../rules/lake { Lake }
import ../rules/pilots { Pilot, finished, finished_at_tilt, fly, push_toward }
import ../rules/tilt { Tilt }
import ./room { Card, reserved_height }

const screens = [(1280.0, 800.0), (390.0, 800.0), (800.0, 360.0), (2560.0, 1080.0), (320.0, 480.0)]

fn expect_rings_seen_from(pose: Pose, run: Run, screen: Screen) {
  camera = Camera(pose, screen)
  for touch in run.touches {
    for degrees in 0..360 by 20 {
      rim = touch.arrival.place + Vector.toward(F64(degrees)) * reach_of(touch)
      at = camera.project(rim, height: touch.arrival.surface.height) else panic("it's behind")
      expect 0.0 < at.x < screen.width and 0.0 < at.y < screen.height - reserved_height(screen)

      // The toolbar's two buttons have the top right corner.
      if screen.height >= 320.0 { expect at.x < screen.width - 104.0 or at.y > 54.4 }
    }
  }

  // A badge is 16 pixels wide.
  for index, decision in run.course.decisions {
    at = badge_point(camera, run.course.gates[index], decision) else panic("it's behind")
    expect 8.0 <= at.x <= screen.width - 8.0 and at.y >= 8.0
    if screen.height >= 320.0 {
      expect at.y <= screen.height - reserved_height(screen) - 7.99
      expect at.x < screen.width - 112.0 or at.y > 62.4
    }
  }

  expect_rings_open(camera, run)
}

fn expect_every_ring_in_view(run: Run) {
  for (width, height) in screens {
    screen = Screen { width, height }
    expect_rings_seen_from(overview(run, screen), run, screen)
  }
}

test "the last view holds every ring of a long run" {
  lake = each(Lake.heron, Lake.ferry, Lake.long)
  expect_every_ring_in_view(fly(lake, each(Pilot.idle, Pilot.hunting, Pilot.racing)))
}

test "the last view holds every ring of a run that dives, or curls round" {
  push = Tilt { nose: each(-1.0, 0.0, 0.3), edge: each(-0.5, -0.2, 0.0, 0.35, 1.0) }
  expect_every_ring_in_view(finished(Run(Lake.heron.water, gates: Lake.heron.gates), push: push))
}

// A ring that's much flatter than this can't be told from a line.
fn expect_rings_open(camera: Camera, run: Run) {
  for touch in run.touches {
    (ahead, right) = (camera.ahead, camera.ahead.turned_right())
    rim = [-ahead, ahead, -right, right].map(spoke => {
      camera.project(touch.arrival.place + spoke * reach_of(touch)) else panic("it's behind")
    })

    expect rim[0].y - rim[1].y >= 0.2 * (rim[3].x - rim[2].x)
  }
}

test "the last view holds every ring of a run that turns, in each of the smaller windows" {
  (width, height) = each((320.0, 480.0), (360.0, 640.0), (568.0, 320.0), (640.0, 360.0))
  screen = Screen { width, height }
  for edge in -24..=24 by 3 {
    run = finished_at_tilt(Run(Lake.heron.water, gates: Lake.heron.gates), Tilt {
      nose: 24.0,
      edge: F64(edge),
    })

    expect_rings_seen_from(overview(run, screen), run, screen)
  }
}

test "the rings are still rings on a small phone that's held sideways" {
  (run, screen) = (fly(Lake.heron, :idle), Screen { width: 568.0, height: 320.0 })
  expect_rings_open(Camera(overview(run, screen), screen), run)
}

test "in a narrow window, the toolbar doesn't cover the badge of the furthest gate" {
  run = finished_at_tilt(Run(Lake.long.water, gates: Lake.long.gates), Tilt { nose: 11.0 })
  screen = Screen { width: each(200.0, 320.0), height: 320.0 }
  expect_rings_seen_from(overview(run, screen), run, screen)
}

test "the camera waits, and then rises to the last view, or cuts to it with reduced motion" {
  screen = Screen { width: 700.0, height: 540.0 }
  var play = Play(Lake.heron)
  while play.run.ending is none { play.advance(0.2, Tilt { nose: -1.0 }) }
  (first, last) = (play.chase_pose(), overview(play.run, screen))
  play.advance(0.6, Tilt {})
  expect pose_for(play, screen, true) == first and pose_for(play, screen, false) == first
  play.advance(0.2, Tilt {})
  expect pose_for(play, screen, true) == last
  expect first.height < pose_for(play, screen, false).height < last.height
}

type Pixels = Int where 200 <= it <= 4000
type Nose = Int where 0 <= it <= 45
type Edge = Int where -40 <= it <= 40

test "the camera comes to rest on every ring, after any run and in any window" (
  lake: Lake,
  nose: Nose,
  edge: Edge,
  width: Pixels,
  height: Pixels,
  is_calm: Bool,
) {
  var play = Play(lake)
  while play.seconds_since_end < 3.4 {
    play.advance(0.05, push_toward(play.run, Tilt { nose: F64(nose), edge: F64(edge) }))
  }

  screen = Screen { width: F64(width), height: F64(height) }
  expect_rings_seen_from(pose_for(play, screen, is_calm), play.run, screen)
}

type Percent = Int where 0 <= it <= 100

test "the rings are clear of the toolbar and of a card of any height, or of the toolbar alone" (
  lake: Lake,
  edge: Edge,
  width: Pixels,
  height: Pixels,
  toolbar_share: Percent,
  card_share: Percent?,
) {
  run = finished_at_tilt(Run(lake.water, gates: lake.gates), Tilt { nose: 22.0, edge: F64(edge) })

  // The style sheets keep the toolbar to 27.2% of the window, and the card to 70%.
  screen = Screen { width: F64(width), height: F64(height) }
  toolbar = 0.272 * screen.height * F64(toolbar_share) / 100.0
  card = card_share.map(share => 0.7 * screen.height * F64(share) / 100.0)
  shown = card.map(reach => Card.shown(reach)) else Card.hidden
  overlay = Overlay { toolbar_bottom: toolbar, card: shown }
  camera = Camera(overview(run, screen, overlay: overlay), screen)
  for touch in run.touches {
    for degrees in 0..360 by 20 {
      rim = touch.arrival.place + Vector.toward(F64(degrees)) * reach_of(touch)
      at = camera.project(rim, height: touch.arrival.surface.height) else panic("it's behind")
      expect 0.0 < at.x < screen.width and 0.0 < at.y < screen.height - (card else 0.0)
      if card is none or toolbar < 0.175 * screen.height { expect at.y > toolbar }
    }
  }

  expect_rings_open(camera, run)
}
