import test_tabs { css, wait }
import ../playing { open_game }
import ../rules/lake { Lake }
import ../rules/tilt { Tilt }
import ./camera { Screen }
import ./overview { pose_for }

test "rings are drawn round the spot where the stone sank, and keep spreading" with test_tabs {
  set_time_limit(120s)
  tab = open_game(width: 700, height: 540)
  var twin = Play(Lake.heron.water)
  tab.click("Throw")
  tab.key_down("down")
  for frame in 1..=45 {
    wait(200ms)
    twin.advance(0.2, Tilt { nose: -1.0 })
    if frame != 35 and frame != 45 { continue }

    // A sinking's rings reach 6 m. This looks at the near side of one, and at the gap inside it.
    screen = Screen { width: 700.0, height: 540.0 }
    camera = Camera(pose_for(twin, screen, false), screen)
    share = ring_shares(twin.age_of(twin.run.touches[0])).first_where(it => 0.4 < it < 0.7) else 0.0
    for (radius, is_ring) in [(6.0 * share.pow(1.5), true), (6.0 * share.pow(1.5) - 0.5, false)] {
      at = camera.project(Vector { y: 10.83 } - camera.ahead * radius) else panic("it's in view")
      brightest =
        [-1.0, 0.0, 1.0].map(dy => tab.color_at(css("canvas"), at.x, at.y + dy).g).max() else 0
      expect (brightest > 140) == is_ring
    }
  }
}
