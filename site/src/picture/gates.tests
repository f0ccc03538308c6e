import test_tabs { BrowserTab, wait }
import ../play { Play }
import ../playing { camera_of, color_at, distance, open_game, pass_frames }
import ../rules/lake { Lake }
import ../rules/tilt { Tilt }

with test_tabs

fn shows(tab: BrowserTab, point: Point?, sign: Sign) -> Bool {
  distance(color_at(tab, point), sign.color) < 30
}

test "the next gate stands out, and the last view shows just the gates reached, by their outcomes" {
  set_time_limit(4m)
  tab = open_game()
  gates = Lake.heron.gates
  var twin = Play(Lake.heron)
  tab.click("Throw")
  for next in 0..2 {
    pass_frames(edit twin, 14)
    camera = camera_of(tab, twin)
    for (gate, sign) in [(gates[next], Sign.next), (gates[next + 1], Sign.ahead)] {
      for buoy in [gate.left(), gate.right()] {
        expect shows(tab, camera.project(buoy), sign)
        expect shows(tab, camera.project(buoy, height: 1.8), :next) == (sign == :next)
      }
    }
  }

  while twin.seconds_since_end < 3.4 { pass_frames(edit twin, 1) }
  camera = camera_of(tab, twin)
  for index, sign in [Sign.passed, Sign.missed, Sign.missed] {
    gate = gates[index]
    for buoy in [gate.left(), gate.right()] { expect shows(tab, camera.project(buoy), sign) }
    badge = badge_point(camera, gate, twin.run.course.decisions[index])
    expect shows(tab, badge.map(at => Point { ..at, y: at.y - 5.0 }), sign)
  }
}

test "a gate that wasn't reached goes when the run ends" {
  tab = open_game()
  var twin = Play(Lake.heron)
  tab.click("Throw")
  tab.key_down("down")
  while twin.run.ending is none {
    pass_frames(edit twin, 1, push: Tilt { nose: -1.0 })
    buoy = camera_of(tab, twin).project(Lake.heron.gates[0].left())
    expect shows(tab, buoy, :next) == (twin.run.ending is none)
  }
}
