import test_tabs
import ../play { Play }
import ../playing { camera_of, color_at, distance, open_game, pass_frames }
import ../rules/lake { Lake }

with test_tabs

test "the marker's whole rim shows just before a touch, with a diamond only on a face" {
  set_time_limit(120s)

  // The first touch is on still water, and the fifth on a wake's face.
  (frames, outlook, is_face) = each((7, Outlook.clean, false), (29, Outlook.lift, true))
  tab = open_game(width: 1280, height: 800)
  var twin = Play(Lake.heron)
  tab.click("Throw")
  pass_frames(edit twin, frames)
  arrival = twin.run.forecast()?.arrival else panic("a touch is coming")
  expect arrival.millis - twin.run.millis < 100

  (camera, height) = (camera_of(tab, twin), arrival.surface.height)
  for degrees in 0..360 by 15 {
    spoke = Vector.toward(twin.run.heading() + F64(degrees))
    rim = color_at(tab, camera.project(arrival.place + spoke * 0.55, height: height))
    expect distance(rim, outlook.color) < 30
    if degrees % 90 == 45 {
      side = color_at(tab, camera.project(arrival.place + spoke * 0.707, height: height))
      expect (distance(side, Sign.carved.color) < 30) == is_face
    }
  }
}
