import test_tabs { css, wait }
import ./playing { open_game }

with test_tabs

test "the page opens on a warm sky over dark water" {
  tab = open_game(width: 1280, height: 800)
  sky = tab.color_at(css("canvas"), 300.0, 110.0)
  water = tab.color_at(css("canvas"), 100.0, 560.0)
  expect sky.r > 200 and sky.r > sky.b
  expect water.r < 100 and water.b > water.r
}

test "the stone waits for the throw, and a pause holds it in the air" {
  tab = open_game()
  tab.click("Throw")
  wait(1s)
  tab.press("escape")
  wait(2s)
  expect tab.texts(css("#meters")) == ["7 m of 250"]
  tab.click("Resume")
  wait(400ms)
  expect tab.texts(css("#meters")) == ["10 m of 250"]
}

test "holding the nose down sinks the stone at its first touch" {
  tab = open_game()
  tab.click("Throw")
  tab.key_down("down")
  wait(2s)
  expect tab.is_visible("Throw") and tab.texts(css("#meters")) == ["10 m of 250"]
}

// A second after the throw, the first touch is 10.2 m ahead of the camera, which is 4.3 m up. That
// puts it 302 pixels below the horizon.
test "the marker shows where the stone will touch, and turns red if it would sink there" {
  dives = each(false, true)
  tab = open_game(width: 1280, height: 800)
  tab.click("Throw")
  if dives { tab.key_down("down") }
  wait(1s)
  marker = tab.color_at(css("canvas"), 640.0, 510.0)
  expect if dives { marker.r > 150 and marker.g < 100 } else { marker.g > 150 and marker.r < 140 }
}
