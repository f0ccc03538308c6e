import test_tabs { css, wait }
import ../outlook { Outlook }
import ../play { Play }
import ../playing { camera_of, color_at, distance, open_game, pass_frames }
import ../rules/lake { Lake }

with test_tabs

// A second after the throw, the first touch is 10.2 m ahead of the camera, which is 4.3 m up. That
// puts it 302 pixels below the horizon.
test "the marker shows where the stone will touch, and turns red if it would sink there" {
  dives = each(false, true)
  tab = open_game(width: 1280, height: 800)
  tab.click("Throw")
  if dives { tab.key_down("down") }
  wait(1s)
  marker = tab.color_at(css("canvas"), 640.0, 510.0)
  expect if dives { marker.r > 150 and marker.g < 100 } else { marker.g > 150 and marker.r < 140 }
}

test "the marker's whole rim shows just before a touch, with a diamond only on a face" {
  set_time_limit(120s)

  // The first touch is on still water, and the fifth on a wake's face.
  (frames, outlook, is_face) = each((7, Outlook.clean, false), (29, Outlook.lift, true))
  tab = open_game(width: 1280, height: 800)
  var twin = Play(Lake.heron)
  tab.click("Throw")
  pass_frames(edit twin, frames)
  arrival = twin.run.forecast()?.arrival else panic("a touch is coming")
  expect arrival.millis - twin.run.millis < 100

  (camera, height) = (camera_of(tab, twin), arrival.surface.height)
  for degrees in 0..360 by 15 {
    spoke = Vector.toward(twin.run.heading() + F64(degrees))
    rim = color_at(tab, camera.project(arrival.place + spoke * 0.55, height: height))
    expect distance(rim, outlook.color) < 30
    if degrees % 90 == 45 {
      side = color_at(tab, camera.project(arrival.place + spoke * 0.707, height: height))
      expect (distance(side, Sign.carved.color) < 30) == is_face
    }
  }
}
