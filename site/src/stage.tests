// The frame loop, and whole runs that are played through it.
import test_tabs { BrowserTab, css, wait }
import ./picture/splashes { expect_a_ring_round_every_touch }
import ./play { Play }
import ./playing { camera_of, color_at, distance, open_game, pass_frames }
import ./rules/ghosts { read_ghosts }
import ./rules/lake { Lake }
import ./rules/pilots { Pilot }
import ./rules/tilt { Tilt }

with test_tabs

fn hold(tab: BrowserTab, before: F64, now: F64, less: Str, more: Str) {
  if now == before { return }
  if before != 0.0 {
    tab.key_up(if before < 0.0 { less } else { more })
  }

  if now != 0.0 {
    tab.key_down(if now < 0.0 { less } else { more })
  }
}

// The pilot flies a twin of the run, and presses the same keys on the page, until it's on a hop
// that will end the run or it has sunk.
fn fly_alongside(tab: BrowserTab, lake: Lake, pilot: Pilot, frame: Duration) -> Play {
  var twin = Play(lake), held = Tilt {}
  while twin.run.forecast() is not none {
    push = pilot.push(twin.run)
    hold(tab, held.nose, push.nose, "down", "up")
    hold(tab, held.edge, push.edge, "left", "right")
    held = push
    wait(frame)
    twin.advance(F64(frame.ms()) / 1000.0, push)
  }

  twin
}

test "a stone that strays along the shore gets a red marker, runs aground and is recorded" {
  set_time_limit(12m)
  tab = open_game(frame_rate: 10)
  for button in [css(".lake.long"), "Throw"] { tab.click(button) }

  // The woods are slow to draw from so near, so most of the run is in a tiny window.
  tab.resize(40, 30)
  var twin = fly_alongside(tab, :long, :straying, 100ms)
  tab.resize(700, 540)
  wait(100ms)
  twin.advance(0.1, Tilt {})
  landing = twin.run.hop.arc.place_at(twin.run.hop.end)
  expect twin.run.ending is none and twin.run.hop.obstacle == :headland
  camera = camera_of(tab, twin)
  for spoke in [camera.ahead.turned_right(), -camera.ahead.turned_right()] {
    expect distance(color_at(tab, camera.project(landing + spoke * 0.55)), "#ff4d5e") < 30
  }

  skips = twin.run.skips()
  pass_frames(edit twin, 12)
  expect tab.texts(css("h2")) == ["Run aground"] and twin.run.touches.size == skips

  // It passed one gate and carved the next, for 10 and 40 points.
  expect tab.texts(css(".count"))[..4] == ["50", "2", "65", "18"]
  expect twin.run.course.earnings()[..2] == [10, 40]
  expect tab.stored(:local, "records") == `{"bests":{"long":{"meters":18,"skips":65,"points":50}}}`
  ghosts = read_ghosts(tab.stored(:local, "ghosts") else "")
  expect ghosts?.on("long")?.millis == twin.run.millis
}

test "a good pilot crosses by the keys, sees every touch light up, and goes on to the next lake" {
  set_time_limit(12m)
  tab = open_game(width: 700, height: 540)
  tab.click("Throw")
  var twin = fly_alongside(tab, :heron, :hunting, 200ms)
  var seen = 0
  while seen < twin.run.touches.size {
    pass_frames(edit twin, 1)

    // Some touches are due exactly at a frame, where the two clocks may round to different sides.
    while seen < twin.run.touches.size and twin.seconds_since_replay(seen) >= 0.001 {
      arrival = twin.run.touches[seen].arrival
      at = camera_of(tab, twin).project(arrival.place, height: arrival.surface.height)
      expect color_at(tab, at).r > 170
      seen += 1
    }
  }

  expect_a_ring_round_every_touch(tab, edit twin)

  // Every touch of a crossing is a skip, and the pilot can't cross without being lifted.
  expect tab.texts(css("h2")) == ["All the way across!"] and twin.run.lifts() >= 3
  (points, gates) = (twin.run.points(), twin.run.course.passed())
  expect tab.texts(css(".count")) == ["{points}", "{gates}", "{seen}", "250", "{twin.run.lifts()}"]
  tab.click("Next lake")
  expect tab.texts(css(".lake.heron small")) == ["Crossed ✓"]
  expect tab.texts(css(`.lake[aria-pressed="true"] b`)) == ["Ferry Sound"]
}

test "at one frame a second, each frame counts for only a quarter of a second" {
  tab = open_game(frame_rate: 1)

  // A wait that ends between frames adds one, so the throw is on a whole second.
  wait(400ms)
  tab.click("Throw")
  wait(4s)
  expect tab.texts(css("#meters")) == ["7 m of 250"]
}

test "the page cuts to the last view just if the browser asks for reduced motion" {
  is_calm = each(true, false)
  tab = open_game()
  tab.set_reduced_motion(is_calm)
  tab.click("Throw")
  tab.key_down("down")

  // The run ends at 1.6 s. The sun is here until the camera turns to look across the trail.
  wait(2200ms)
  expect distance(tab.color_at(css("canvas"), 471.0, 70.0), "#fff0c4") < 30
  wait(200ms)
  expect (distance(tab.color_at(css("canvas"), 471.0, 70.0), "#fff0c4") > 60) == is_calm
}
