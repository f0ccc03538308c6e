import test_tabs { css, wait }
import ./playing { dial, throw_stone }

with test_tabs

test "each key tips the stone its own way" {
  set_time_limit(120s)
  tab = throw_stone()
  ways = [
    ("up", "w", 1.0, 0.0), ("down", "s", -1.0, 0.0), ("left", "a", 0.0, -1.0),
    ("right", "d", 0.0, 1.0),
  ]
  for (arrow, letter, nose, edge) in ways {
    for key in [arrow, letter] {
      tab.key_down(key)
      wait(600ms)
      expect (dial(tab).0 - 19.0) * nose + dial(tab).1 * edge > 8.0
      tab.key_up(key)
      for button in ["Pause", "Give up", "Throw"] { tab.click(button) }
    }
  }
}

test "two keys for one direction push no harder, and letting one go leaves the other" {
  alone = throw_stone()
  alone.key_down("right")
  wait(1s)
  expected = dial(alone)
  alone.close()

  tab = throw_stone()
  tab.key_down("right")
  tab.key_down("d")
  wait(400ms)
  tab.key_up("d")
  wait(600ms)
  expect dial(tab) == expected
}

test "opposite keys cancel out, and a key that's pressed with Ctrl doesn't steer" {
  keys = each(["left", "right"], ["control", "down"])
  tab = throw_stone()
  for key in keys { tab.key_down(key) }
  wait(1s)
  expect dial(tab) == (19.0, 0.0)
}

test "a drag tips the stone until it's let go" {
  tab = throw_stone()
  tab.point_at(css("canvas"), 300.0, 500.0)
  tab.pointer_down()
  tab.point_at(css("canvas"), 200.0, 440.0)
  wait(600ms)
  expect dial(tab).0 > 27.0 and dial(tab).1 < -6.0 and tab.count(css(".joystick")) == 1
  tab.pointer_up()
  expect tab.count(css(".joystick")) == 0
}

test "leaving the tab pauses the run, and lets go of the keys" {
  tab = throw_stone()
  tab.key_down("down")
  tab.hide()
  wait(5s)
  tab.show()
  tab.click("Resume")
  wait(1s)
  expect dial(tab) == (19.0, 0.0)
}

test "a finger steers, and a pause in mid-drag leaves nothing held" {
  tab = throw_stone()
  tab.finger_down(css("canvas"), 300.0, 300.0)
  tab.finger_move(css("canvas"), 400.0, 300.0)
  wait(400ms)
  expect dial(tab).1 > 4.0
  tab.press("escape")
  tab.finger_up()
  tab.press("escape")
  expect tab.count(css(".joystick")) == 0 and tab.is_visible("Pause")
}
