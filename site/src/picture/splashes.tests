import test_tabs { BrowserTab, TestColor, css, wait }
import ../outlook { Outlook }
import ../playing { camera_of, color_at, open_game, pass_frames }
import ../rules/lake { Lake }
import ../rules/tilt { Tilt }
import ./camera { Screen }
import ./overview { pose_for }

test "rings are drawn round the spot where the stone sank, and keep spreading" with test_tabs {
  set_time_limit(120s)
  tab = open_game(width: 700, height: 540)
  var twin = Play(Lake.heron)
  tab.click("Throw")
  tab.key_down("down")
  for frame in 1..=45 {
    wait(200ms)
    twin.advance(0.2, Tilt { nose: -1.0 })
    if frame != 35 and frame != 45 { continue }

    // A sinking's rings reach 6 m. This looks at the near side of one, and at the gap inside it.
    screen = Screen { width: 700.0, height: 540.0 }
    camera = Camera(pose_for(twin, screen, false), screen)
    share = ring_shares(twin.age_of(twin.run.touches[0])).first_where(it => 0.4 < it < 0.7) else 0.0
    for (radius, is_ring) in [(6.0 * share.pow(1.5), true), (6.0 * share.pow(1.5) - 0.5, false)] {
      at = camera.project(Vector { y: 10.83 } - camera.ahead * radius) else panic("it's in view")
      brightest =
        [-1.0, 0.0, 1.0].map(dy => tab.color_at(css("canvas"), at.x, at.y + dy).r).max() else 0
      expect (brightest > 140) == is_ring
    }
  }
}

// A ring lets some of the water through, so this goes by how green it is for its red.
fn outlook_shown(pixel: TestColor) -> Outlook {
  match 100 * pixel.g / pixel.r {
    0..=52 => :sink
    53..=77 => :rough
    78..=105 => :lift
    else => :clean
  }
}

// The twin has to be level with the page, and no key may be held if it's still flying.
pub fn expect_a_ring_round_every_touch(tab: BrowserTab, edit twin: Play) {
  // By then the replay's glows have faded, and can't be taken for rings.
  while twin.seconds_since_replay(twin.run.touches.size) < 2.0 {
    wait(200ms)
    twin.advance(0.2, Tilt {})
  }

  // A large, sharp frame keeps the smallest rings apart.
  tab.resize(2560, 1440, pixel_ratio: 2.0)
  wait(200ms)
  twin.advance(0.2, Tilt {})
  screen = Screen { width: 2560.0, height: 1440.0 }
  camera = Camera(pose_for(twin, screen, false), screen)
  for touch in twin.run.touches {
    share = ring_shares(twin.age_of(touch)).first_where(it => 0.45 < it <= 0.7) else panic("one is")

    // A neighbor's ring could cross a few of these spots, but not all. The water's red is under 80.
    var in_its_color = 0
    for degrees in 0..360 by 45 {
      rim = touch.arrival.place + Vector.toward(F64(degrees)) * (reach_of(touch) * share.pow(1.5))
      at = camera.project(rim, height: touch.arrival.surface.height) else panic("it's in view")
      pixel = tab.color_at(css("canvas"), at.x, at.y)
      expect pixel.r > 100
      if outlook_shown(pixel) == outlook_of(touch) { in_its_color += 1 }
    }

    expect in_its_color > 4
  }
}

test "the last view has a ring round every touch of a long run" with test_tabs {
  set_time_limit(4m)
  tab = open_game()
  var twin = Play(Lake.heron)
  tab.click("Throw")
  expect_a_ring_round_every_touch(tab, edit twin)
  expect twin.run.touches.size == 26 and twin.run.lifts() == 1
  outlooks = twin.run.touches.map(outlook_of)
  expect [Outlook.clean, :rough, :lift, :sink].map(kind => outlooks.count(it => it == kind))
    == [21, 3, 1, 1]
}

test "the last view has a ring round every touch of a run that hit a boat" with test_tabs {
  set_time_limit(4m)
  tab = open_game()
  var twin = Play(Lake.heron)
  tab.click("Throw")
  tab.key_down("right")
  wait(2600ms)
  tab.key_up("right")
  twin.advance(2.6, Tilt { edge: 1.0 })
  expect_a_ring_round_every_touch(tab, edit twin)
  expect twin.run.ending == :hit_boat and twin.run.touches.size == 11
}

test "on a phone, Long Water's last view has moonlit water and bright rings" with test_tabs {
  set_time_limit(4m)
  tab = open_game(width: 390, height: 800)
  var twin = Play(Lake.long)
  tab.click(css(".lake.long"))
  tab.click("Throw")
  while twin.seconds_since_replay(twin.run.touches.size) < 2.0 { pass_frames(edit twin, 1) }

  water = tab.color_at(css("canvas"), 30.0, 250.0)
  expect 45 < water.g < 70 and water.b > 80
  camera = camera_of(tab, twin)
  for touch in twin.run.touches {
    share = ring_shares(twin.age_of(touch)).first_where(it => 0.25 < it <= 0.5) else panic("one is")
    expect ring(touch.arrival.place, reach_of(touch) * share.pow(1.5)).any(rim => {
      pixel = color_at(tab, camera.project(rim, height: touch.arrival.surface.height))
      max(pixel.r, pixel.g) > 160
    })
  }

  expect tab.texts(css(".count, .total")) == ["0", "0", "of 8", "14", "93", "1"]
}
