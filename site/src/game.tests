import json
import test_tabs { BrowserTab, css, wait }
import ./playing { camera_of, color_at, open_game, pass_frames }
import ./rules/pilots
import ./rules/run { Run }
import ./rules/tilt { Tilt }
import ./rules/vector { Vector }

with test_tabs

fn ghost_on_map(tab: BrowserTab) -> Vector? {
  ghost = css(".chart .ghost-stone")
  if tab.count(ghost) == 0 { return none }
  Vector {
    x: try tab.attribute(ghost, "cx")?.to_float(),
    y: try tab.attribute(ghost, "cy")?.to_float(),
  }
}

fn hands_off_ghost() -> Text {
  var ghosts = Ghosts()
  ghosts.add("heron", pilots.fly(Lake.heron, :idle))
  json.encode(ghosts)
}

fn stored_meters(tab: BrowserTab, name: Str) -> Int? {
  ghosts = try read_ghosts(try tab.stored(:local, "ghosts"))
  ghosts.on(name)?.meters
}

test "after a reload the ghost flies the best run, and waits during a pause" {
  set_time_limit(6m)
  tab = open_game()
  tab.click("Throw")
  wait(1s)
  expect ghost_on_map(tab) is none
  wait(29s)
  first = tab.stored(:local, "ghosts")
  tab.reload()
  wait(600ms)

  tab.click("Throw")
  tab.key_down("right")
  var best = Run(Lake.heron.water)
  for frame in 1..=25 {
    wait(200ms)
    for _ in 0..100 { best.tick(Tilt {}) }
    if frame == 13 {
      tab.key_up("right")
      tab.press("escape")
      wait(3s)
    }

    expect ghost_on_map(tab) is some(place) and (place - best.place()).length() < 0.08
    if frame == 13 { tab.press("escape") }
  }

  // That run hits a boat, and leaves the ghost as it was.
  wait(6s)
  expect tab.texts(css("h2")) == ["Clonk"]
  expect tab.stored(:local, "ghosts") == first and stored_meters(tab, "heron") == 143
  for button in ["Change lake", css(".lake.ferry"), "Throw"] { tab.click(button) }
  wait(1s)
  expect ghost_on_map(tab) is none
}

// The canvas at the hands-off ghost as a run veers away from it, and then all along its path.
fn colors_along_ghost(ghosts: Str?) -> List<Int> {
  tab = open_game()
  tab.store(:local, "ghosts", ghosts)
  var twin = Play(Lake.heron), best = Play(Lake.heron)
  tab.click("Throw")
  tab.key_down("right")
  for _ in 0..13 {
    wait(200ms)
    twin.advance(0.2, Tilt { edge: 1.0 })
    best.advance(0.2, Tilt {})
  }

  tab.key_up("right")
  at = camera_of(tab, twin).project(best.run.place(), height: best.run.height())
  var greens = List.filled(1, color_at(tab, at).g)
  pass_frames(edit twin, 60)
  camera = camera_of(tab, twin)
  for y in 60..90 {
    greens.push(color_at(tab, camera.project(Vector { y: F64(y) / 2.0 })).g)
  }

  tab.close()
  greens
}

test "the ghost is a faint stone on the water, and leaves no rings in the last view" {
  set_time_limit(4m)
  (haunted, plain) = (colors_along_ghost(hands_off_ghost()), colors_along_ghost(none))
  expect plain[0] + 50 < haunted[0] < 190 and haunted[1..] == plain[1..]
}

test "with an unreadable ghost the records stay, and the next run to end becomes the ghost" {
  damaged = each("\{", `{"lakes":{"heron":{"points":90}}}`)
  tab = open_game()
  tab.store(:local, "records", `{"bests":{"heron":{"meters":250,"skips":40,"points":90}}}`)
  tab.store(:local, "ghosts", damaged)
  tab.reload()
  tab.click("Throw")
  tab.key_down("down")
  wait(1s)
  expect ghost_on_map(tab) is none
  wait(3s)
  expect tab.texts(css(".best")) == ["Best 90", "Best 40", "Best 250"]
  tab.click("Throw again")
  wait(1s)
  expect ghost_on_map(tab) == Vector { y: 7.4 } and stored_meters(tab, "heron") == 10
}

test "two tabs that finish at once keep each lake's best ghost, even one saved after their throws" {
  (first, second) = (open_game(), open_game())
  second.click(css(".lake.long"))
  for tab in [first, second] {
    tab.click("Throw")
    tab.key_down("down")
  }

  first.store(:local, "ghosts", hands_off_ghost(), is_heard: false)
  wait(2s)
  expect Lake.all.map(it => stored_meters(first, it.name)) == [143, none, 10]
}
