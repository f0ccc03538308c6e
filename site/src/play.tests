import ./picture/camera { Camera, Screen }
import ./rules/helpers { expect_boats_afloat }
import ./rules/lake { Lake }
import ./rules/pilots { Pilot, fly }
import ./rules/run { ended_at }

fn played(frames_a_second: Int) -> Run {
  var play = Play(Lake.heron)
  while play.run.ending is none { play.advance(1.0 / F64(frames_a_second), Tilt { edge: 0.1 }) }
  play.run
}

test "a run has the same touches at any frame rate" {
  expect played(each(4, 30, 144)).touches == played(60).touches
}

test "the camera keeps the stone on the screen" {
  screen = each(Screen { width: 1280.0, height: 800.0 }, Screen { width: 390.0, height: 800.0 })
  var play = Play(each(Lake.heron, Lake.ferry, Lake.long))
  while play.run.ending is none {
    play.advance(0.05, Pilot.hunting.push(play.run))
    stone = Camera(play.chase_pose(), screen).project(play.run.place(), height: play.run.height())
    expect stone is some(at) and 0.35 < at.y / screen.height < 0.85
  }
}

test "the ghost keeps its own time to its own end, and changes nothing in the run beside it" {
  push = Tilt { edge: each(0.0, 0.1, 1.0) }
  var play = Play(Lake.heron), alone = Play(Lake.heron), best = Play(Lake.heron)
  play.chase(Ghost(fly(Lake.heron, :idle)))
  while best.run.ending is none {
    play.advance(0.002, push)
    alone.advance(0.002, push)
    best.advance(0.002, Tilt {})
    expect play.ghost_spot() == (best.run.place(), best.run.height())
  }

  expect play.ghost_spot() is some((place, _)) and place.y.floor() == 143.0
  expect play.run == alone.run
  play.advance(0.002, push)
  expect play.ghost_spot() is none
}

test "every boat stays afloat in the last view, however late the run ended" (
  lake: Lake,
  late: u32,
) {
  for millis in [120_000, 155_000, 400_000, 3_600_000, Int(late)] {
    for seconds_since_end in [0.0, 3.0, 30.0, 3600.0] {
      play = Play { ..Play(lake), run: ended_at(lake.water, millis), seconds_since_end }
      expect_boats_afloat(lake.water, play.water_seconds())
    }
  }
}
