import test_tabs { css, wait }
import ../outlook { Outlook }
import ../playing { camera_of, color_at, open_game, pass_frames }
import ../rules/lake { Lake }
import ../rules/tilt { Tilt }

test "rings are drawn round the spot where the stone sank, and keep spreading" with test_tabs {
  set_time_limit(120s)
  tab = open_game(width: 700, height: 540)
  var twin = Play(Lake.heron)
  tab.click("Throw")
  tab.key_down("down")
  for frame in 1..=45 {
    pass_frames(edit twin, 1, push: Tilt { nose: -1.0 })
    if frame != 35 and frame != 45 { continue }

    // A sinking's rings reach 6 m. This looks at the near side of one, and at the gap inside it.
    camera = camera_of(tab, twin)
    share = ring_shares(twin.age_of(twin.run.touches[0])).first_where(it => 0.4 < it < 0.7) else 0.0
    for (radius, is_ring) in [(6.0 * share.pow(1.5), true), (6.0 * share.pow(1.5) - 0.5, false)] {
      at = camera.project(Vector { y: 10.83 } - camera.ahead * radius) else panic("it's in view")
      brightest =
        [-1.0, 0.0, 1.0].map(dy => tab.color_at(css("canvas"), at.x, at.y + dy).r).max() else 0
      expect (brightest > 140) == is_ring
    }
  }
}

test "the last view has a ring round every touch of a long run" with test_tabs {
  set_time_limit(4m)
  tab = open_game()
  var twin = Play(Lake.heron)
  tab.click("Throw")
  expect_a_ring_round_every_touch(tab, edit twin)
  expect twin.run.touches.size == 26 and twin.run.lifts() == 1
  outlooks = twin.run.touches.map(outlook_of)
  expect [Outlook.clean, :rough, :lift, :stop].map(kind => outlooks.count(it => it == kind))
    == [21, 3, 1, 1]
}

test "the last view has a ring round every touch of a run that hit a boat" with test_tabs {
  set_time_limit(4m)
  tab = open_game()
  var twin = Play(Lake.heron)
  tab.click("Throw")
  tab.key_down("right")
  wait(2600ms)
  tab.key_up("right")
  twin.advance(2.6, Tilt { edge: 1.0 })
  expect_a_ring_round_every_touch(tab, edit twin)
  expect twin.run.ending == :hit_boat and twin.run.touches.size == 11
}

test "on a phone, Long Water's last view has moonlit water and bright rings" with test_tabs {
  set_time_limit(4m)
  tab = open_game(width: 390, height: 800)
  var twin = Play(Lake.long)
  tab.click(css(".lake.long"))
  tab.click("Throw")
  while twin.seconds_since_replay(twin.run.touches.size) < 2.0 { pass_frames(edit twin, 1) }

  water = tab.color_at(css("canvas"), 30.0, 250.0)
  expect 45 < water.g < 70 and water.b > 80
  camera = camera_of(tab, twin)
  for touch in twin.run.touches {
    share = ring_shares(twin.age_of(touch)).first_where(it => 0.25 < it <= 0.5) else panic("one is")
    expect ring(touch.arrival.place, reach_of(touch) * share.pow(1.5)).any(rim => {
      pixel = color_at(tab, camera.project(rim, height: touch.arrival.surface.height))
      max(pixel.r, pixel.g) > 160
    })
  }

  expect tab.texts(css(".count, .total")) == ["0", "0", "of 8", "14", "93", "1"]
}
