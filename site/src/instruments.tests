import test_tabs { BrowserTab, css, wait }
import ./playing { dial, open_game, throw_stone }
import ./rules/lake { Lake }
import ./rules/pilots { fly }

with test_tabs

test "the figures follow the stone through its first skip" {
  // Half a second of the run's time has passed, and the stone is 0.05 m below the hand.
  tab = throw_stone()
  wait(1s)
  expect tab.texts(css(".score p")) == ["0 skips", "7 m of 250", "0 points"]
  expect tab.texts(css(".gauge b")) == ["15.0 m/s", "100%"]
  expect dial(tab) == (19.0, 0.0) and tab.texts(css("#advice")) == ["Clean"]

  // It lands at 15.58 m/s and keeps 96.8% of that, and at 1 s it's 0.35 m up, at 14.8 m.
  wait(1s)
  expect tab.texts(css(".score p")) == ["1 skip", "14 m of 250", "0 points"]
  expect tab.texts(css(".gauge b")) == ["14.8 m/s", "98%"]
}

test "the advice says how to undo a bad angle" {
  (key, advice) = each(("down", "Nose up"), ("up", "Nose down"), ("left", "Lean right"))
  tab = throw_stone()
  tab.key_down(key)
  wait(1200ms)
  expect tab.texts(css("#advice")) == [advice]
}

test "on a hop that will hit a boat, the word is a warning and the dial has no dot" {
  set_time_limit(120s)
  tab = throw_stone()
  tab.key_down("right")
  wait(2600ms)
  tab.key_up("right")
  expect tab.count(css(".dial circle")) == 1
  wait(6800ms)
  expect tab.texts(css("#advice")) == ["Boat!"] and tab.count(css(".dial circle")) == 0
  expect tab.attribute(css("#advice"), "style") == "color: rgb(255, 77, 94);"
  wait(2s)
  expect tab.texts(css("h2")) == ["Clonk"]
}

test "the speed is marked as low once it's under 6 m/s, while the spin still isn't" {
  set_time_limit(4m)
  tab = throw_stone()
  wait(23s)
  expect tab.texts(css(".gauge b")) == ["6.9 m/s", "54%"] and tab.count(css(".gauge.low")) == 0
  wait(1s)
  expect tab.texts(css(".gauge b")) == ["5.9 m/s", "50%"]
  expect tab.texts(css(".gauge.low b")) == ["5.9 m/s"]
}

test "the dial marks the two biting zones" {
  tab = throw_stone()
  zones = [".dial .bite:nth-of-type(2)", ".dial .bite:nth-of-type(3)"].map(zone => {
    ["x", "y", "width", "height"].map(name => tab.attribute(css(zone), name) else "").join(" ")
  })

  expect zones == ["-15 -25 7 10", "8 -25 7 10"]
}

test "the word is Bite just while a lean takes the dot through a biting zone" {
  set_time_limit(120s)
  tab = throw_stone()
  tab.set_frame_rate(20)
  wait(200ms)
  tab.key_down(each("left", "right"))
  var words = List<Text>()
  for _ in 0..13 {
    wait(50ms)
    (nose, edge) = dial(tab)
    word = tab.texts(css("#advice")).join("")
    expect (word == "Bite") == (15.0 <= nose <= 25.0 and 8.0 <= edge.abs() <= 15.0)
    if words.last() != word { words.push(word) }
  }

  expect words[..2] == ["Clean", "Bite"]
  wait(400ms)
  expect not tab.is_visible("Bite")
}

test "the dial shows the angle to the wave that's coming, and not to the horizon" {
  set_time_limit(120s)
  tab = throw_stone()

  // Left alone, the stone keeps its nose at about 19 degrees, and comes to a wake's face at 40 m.
  wait(5400ms)
  expect tab.texts(css("#advice")) == ["Wake lift"] and 8.0 < dial(tab).0 < 13.0
}

fn badges(tab: BrowserTab) -> List<Text> {
  List.filled_by(
    tab.count(css(".badges svg")),
    i => tab.name_of(css(".badges svg:nth-child({i + 1})")),
  )
}

test "each gate's outcome is called out, and stays beside the points" {
  set_time_limit(120s)
  tab = throw_stone()
  wait(4s)
  expect badges(tab) == ["Next", "Ahead", "Ahead", "Ahead", "Ahead"]
  expect tab.texts(css("#points, #callout b")) == ["0 points"]
  wait(400ms)
  expect tab.texts(css("#points, #callout b")) == ["10 points", "Passed +10"]
  wait(2s)
  expect tab.texts(css("#points, #callout b")) == ["10 points"]
  wait(6400ms)
  expect tab.texts(css("#points, #callout b")) == ["10 points", "Missed"]
  expect badges(tab) == ["Passed", "Missed", "Next", "Ahead", "Ahead"]
}

test "a gate that's reached from a wake's face is called out as carved" {
  set_time_limit(120s)
  tab = open_game()
  for button in [css(".lake.long"), "Throw"] { tab.click(button) }
  tab.key_down("right")
  wait(1200ms)
  tab.key_up("right")
  wait(6800ms)
  expect tab.texts(css("#points, #face")) == ["0 points", "On a face"]
  wait(1s)
  expect tab.texts(css("#points, #callout b")) == ["20 points", "Carved +20"]
  expect badges(tab)[..2] == ["Carved", "Next"] and tab.count(css(".gate.carved")) == 1
}

test "the player is told of a face just while the coming touch is on one" {
  set_time_limit(120s)
  tab = throw_stone()
  touches = fly(Lake.heron, :idle).touches
  var told = 0
  for frame in 1..=90 {
    wait(200ms)
    coming = touches.first_where(it => it.arrival.millis > 100 * frame) else panic("it flies on")
    expect tab.is_visible("On a face") == coming.arrival.surface.is_face()
    told += tab.count(css("#face"))
  }

  expect 0 < told < 45
}
