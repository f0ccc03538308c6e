import test_tabs { css, wait }
import ./playing { open_game, throw_stone }

with test_tabs

test "the page opens on a warm sky over dark water" {
  tab = open_game(width: 1280, height: 800)
  sky = tab.color_at(css("canvas"), 300.0, 215.0)
  water = tab.color_at(css("canvas"), 100.0, 330.0)
  expect sky.r > 200 and sky.r > sky.b
  expect water.r < 110 and water.b > water.r
}

test "the stone waits for the throw, and a pause holds it in the air" {
  tab = open_game()
  tab.click("Throw")
  wait(1s)
  tab.press("escape")
  wait(2s)
  expect tab.texts(css("#meters")) == ["7 m of 250"]
  tab.click("Resume")
  wait(400ms)
  expect tab.texts(css("#meters")) == ["10 m of 250"]
}

test "holding the nose down sinks the stone at its first touch, and it can be thrown again" {
  tab = throw_stone()
  tab.key_down("down")
  wait(3s)
  tab.key_up("down")
  expect tab.texts(css("h2")) == ["It dug in"]
    and tab.texts(css(".count")) == ["0", "0", "0", "10", "0"]
  tab.press("space")
  wait(2s)
  expect tab.texts(css(".score p")) == ["1 skip", "14 m of 250", "0 points"]
}

test "giving up goes back to the beach with a fresh stone" {
  tab = throw_stone()
  wait(2s)
  tab.click("Pause")
  tab.click("Give up")
  tab.click("Throw")
  expect tab.texts(css(".score p")) == ["0 skips", "0 m of 250", "0 points"]
}

test "the sound stays off once it's been turned off" {
  tab = open_game()
  expect tab.attribute("Sound", "aria-pressed") == "true"
  tab.click("Sound")
  tab.reload()
  expect tab.attribute("Sound", "aria-pressed") == "false"
}

test "random use breaks nothing" {
  set_time_limit(120s)
  tab = open_game()
  tab.run_random_steps(30)
  expect tab.count(css("canvas")) == 1
}
