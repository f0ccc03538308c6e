import ../rules/lake { Lake }
import ../rules/pilots { Pilot, fly }
import ../rules/tilt { Tilt }

const screens = [(1280.0, 800.0), (390.0, 800.0), (800.0, 360.0), (2560.0, 1080.0), (320.0, 480.0)]

fn expect_every_ring_in_view(run: Run) {
  for (width, height) in screens {
    screen = Screen { width, height }
    camera = Camera(overview(run, screen), screen)
    for touch in run.touches {
      for degrees in 0..360 by 20 {
        rim = touch.arrival.place + Vector.toward(F64(degrees)) * reach_of(touch)
        at = camera.project(rim, height: touch.arrival.surface.height) else panic("it's behind")
        expect 0.0 < at.x < width and 0.0 < at.y < height - result_height(screen)
      }
    }
  }
}

test "the last view holds every ring of a long run" {
  water = each(Lake.heron, Lake.ferry, Lake.long).water
  expect_every_ring_in_view(fly(water, each(Pilot.idle, Pilot.hunting)))
}

test "the last view holds every ring of a run that dives, or curls round" {
  push = Tilt { nose: each(-1.0, 0.0, 0.3), edge: each(-0.5, -0.2, 0.0, 0.35, 1.0) }
  var run = Run(Lake.heron.water)
  while run.ending is none { run.tick(push) }
  expect_every_ring_in_view(run)
}
