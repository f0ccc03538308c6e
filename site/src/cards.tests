import test_tabs { BrowserTab, css, wait }
import ./playing { open_game }

with test_tabs

// The stone skips once, at 10.8 m, and then digs in.
fn skip_once(tab: BrowserTab, button: Str) {
  tab.click(button)
  wait(1600ms)
  tab.key_down("down")
  wait(2600ms)
  tab.key_up("down")
}

test "a best is announced once, outlasts a reload, and belongs to its own lake" {
  tab = open_game()
  expect tab.texts(css(".lake small")) == ["250 m across", "320 m across", "420 m across"]
  tab.click(css(".lake.ferry"))
  skip_once(tab, "Throw")
  expect tab.texts(css(".count")) == ["0", "0", "1", "18", "0"]
  expect tab.texts(css(".best")) == ["Best 0", "New best", "New best"]

  skip_once(tab, "Throw again")
  expect tab.texts(css(".best")) == ["Best 0", "Best 1", "Best 18"]
  tab.reload()
  expect tab.texts(css(".lake small")) == ["250 m across", "18 of 320 m", "420 m across"]
  expect tab.texts(css(".lake .points")) == ["0 points"]
}

test "a short run leaves a better record alone, even one that another tab set meanwhile" {
  tab = open_game()
  tab.click("Throw")
  tab.key_down("down")
  tab.store(:local, "records", `{"bests":{"heron":{"meters":90,"skips":12}}}`)
  wait(200ms)
  expect tab.attribute(css(".record"), "d") == "M-58 90H58"
  wait(3s)
  expect tab.texts(css(".best")) == ["Best 0", "Best 12", "Best 90"]
  tab.click("Change lake")
  expect tab.texts(css(".lake.heron small")) == ["90 of 250 m"]
}

test "a run that hits a boat is told so, and is saved only as far as the boat" {
  set_time_limit(120s)

  // This lean carves into the first boat, whose hull is between 45.15 and 46.85 m out.
  tab = open_game()
  tab.click("Throw")
  tab.key_down("right")
  wait(2600ms)
  tab.key_up("right")
  wait(9s)
  expect tab.texts(css("h2")) == ["Clonk"]
    and tab.texts(css(".count"))[..4] == ["0", "0", "11", "45"]
  expect tab.stored(:local, "records") == `{"bests":{"heron":{"meters":45,"skips":11,"points":0}}}`
  tab.click("Change lake")
  expect tab.texts(css(".lake.heron small")) == ["45 of 250 m"]
}

test "a run that's given up sets no record, however it's left" {
  set_time_limit(120s)
  way = each("Give up", "reload", "close")
  tab = open_game()
  tab.click("Throw")
  wait(2s)
  expect tab.texts(css(".score p")) == ["1 skip", "14 m of 250", "0 points"]
  match way {
    "reload" => tab.reload()
    "close" => tab.close()
    else => for button in ["Pause", way] { tab.click(button) }
  }

  wait(1s)
  other = open_game()
  expect other.stored(:local, "records") is none and other.stored(:local, "ghosts") is none
  expect other.texts(css(".lake.heron small")) == ["250 m across"]
}

test "two tabs that play at once each keep their record" {
  (first, second) = (open_game(), open_game())
  second.click(css(".lake.ferry"))
  for tab in [first, second] {
    tab.click("Throw")
    tab.key_down("down")
  }

  wait(2s)
  first.reload()
  expect first.texts(css(".lake small")) == ["10 of 250 m", "10 of 320 m", "420 m across"]
}

test "the chosen lake is the one that's thrown on" {
  tab = open_game()
  tab.click(css(".lake.long"))
  expect tab.texts(css(`.lake[aria-pressed="true"] b`)) == ["Long Water"]
  tab.click("Throw")
  wait(200ms)
  expect tab.texts(css("#meters")) == ["1 m of 420"] and tab.count(css(".chart .wake")) == 7
  expect tab.color_at(css("canvas"), 20.0, 10.0).r < 90
}

test "damaged records are treated as none" {
  tab = open_game()
  tab.store(:local, "records", "\{")
  tab.reload()
  skip_once(tab, "Throw")
  expect tab.texts(css(".best")) == ["Best 0", "New best", "New best"]
}

test "a record from before there were gates stays, and gets points when a run ends there" {
  set_time_limit(4m)
  tab = open_game()
  tab.store(:local, "records", `{"bests":{"heron":{"meters":250,"skips":40}}}`)
  tab.reload()
  expect tab.texts(css(".lake.heron")) == ["Heron Reach Crossed ✓"]
  tab.click("Throw")
  wait(30s)
  expect tab.texts(css("dl div"))
    == ["Points 10 New best", "Gates 1 of 5", "Skips 25 Best 40", "Meters 143 Best 250", "Lifts 1"]
  expect tab.stored(:local, "records")
    == `{"bests":{"heron":{"meters":250,"skips":40,"points":10}}}`
  skip_once(tab, "Throw again")
  expect tab.texts(css("dl div"))[..2] == ["Points 0 Best 10", "Gates 0 of 5"]
  tab.reload()
  expect tab.texts(css(".lake.heron")) == ["Heron Reach Crossed ✓ 10 points"]
}
