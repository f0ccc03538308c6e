import test_tabs { BrowserTab, becomes_true, css, wait }
import ../play { Play }
import ../playing { color_at, distance, open_game, pass_frames }
import ../rules/course { Gate }
import ../rules/helpers { still }
import ../rules/lake { Lake }
import ../rules/tilt { Tilt }
import ./camera { Pose }

const phone = Screen { width: 390.0, height: 800.0 }

fn with_gate_at(x: F64, y: F64) -> Run { Run(still, gates: [Gate { middle: Vector { x, y } }]) }

// The camera follows the stone from 6.8 m back.
fn side_on_phone(run: Run) -> Side? {
  place = run.place() - Vector.toward(run.heading()) * 6.8
  arrow_side(Camera(Pose { place, height: 3.5, heading: run.heading(), horizon: 0.26 }, phone), run)
}

test "the arrow comes once the nearer buoy has left the screen, on the gate's side" {
  // At 27 m from the camera, the screen reaches 10 m to each side. A buoy's radius is 0.22 m.
  (x, side) = each((13.1, none), (13.3, some(Side.right)), (-13.1, none), (-13.3, some(Side.left)))
  expect side_on_phone(with_gate_at(x, 20.2)) == side
}

test "a gate that's behind the camera has an arrow for the shorter turn" {
  (push, side) = each((1.0, Side.left), (-1.0, Side.right))
  var run = with_gate_at(0.0, 900.0)
  while run.heading().abs() < 100.0 and run.ending is none {
    run.tick(Tilt {
      nose: (22.0 - run.stone.tilt.nose).sign(),
      edge: (24.0 * push - run.stone.tilt.edge).sign(),
    })
  }

  expect side_on_phone(run) == side
}

test "a stone that's about to pass between two unseen buoys isn't told to turn" {
  // At 7 m from the camera, the screen reaches 2.6 m to each side.
  expect side_on_phone(with_gate_at(0.0, 0.2)) is none
  expect side_on_phone(with_gate_at(6.0, 0.2)) == :right
}

test "there's no arrow after the last gate, or once the run is over" {
  (y, push) = each((5.0, Tilt {}), (50.0, Tilt { nose: -1.0 }))
  var run = with_gate_at(40.0, y)
  while run.ending is none and run.course.decisions.is_empty() {
    expect side_on_phone(run) == :right
    run.tick(push)
  }

  expect side_on_phone(run) is none and (run.ending is none) == (y == 5.0)
}

// The sides on which the canvas has an arrow.
fn arrows_shown(tab: BrowserTab) -> List<Side> {
  box = tab.bounding_box(css("canvas"))
  Side.all.filter(side => {
    x = if side == :left { 17.0 } else { box.width - 17.0 }
    distance(tab.color_at(css("canvas"), x, 0.45 * box.height), "#ffffff") < 10
  })
}

test "hands off, a phone shows the arrow on Long Water, and a wide window needs none"
    with test_tabs {
  set_time_limit(120s)
  (lake, width, meters, arrows) = each((Lake.long, 390, 42, 1), (Lake.heron, 1280, 22, 0))
  tab = open_game(width: width, height: 800)
  var twin = Play(lake)
  for button in [css(".lake.{lake.name}"), "Throw"] { tab.click(button) }
  expect arrows_shown(tab).is_empty()
  while twin.run.meters() < meters { pass_frames(edit twin, 1) }
  expect tab.has_text(css("#meters"), "{meters} m of")
  expect arrows_shown(tab) == List.filled(arrows, Side.right)
}

test "the arrow is at the left after a turn to the right, and goes when the stone sinks"
    with test_tabs {
  set_time_limit(120s)
  tab = open_game(width: 390, height: 800)
  tab.click("Throw")
  tab.key_down("right")

  // The right buoy is the last to leave the screen.
  wait(3s)
  expect arrows_shown(tab).is_empty()
  wait(600ms)
  expect arrows_shown(tab) == [:left]
  tab.key_down("down")
  expect becomes_true(5s, () => tab.count(css(".score")) == 0)
  expect arrows_shown(tab).is_empty()
}

test "neither the score nor the map covers the arrow" with test_tabs {
  set_time_limit(120s)
  tab = open_game()
  tab.click("Throw")
  for (width, height) in [
    (320, 480), (390, 800), (479, 520), (480, 320), (568, 320), (760, 521), (1280, 800),
  ] {
    tab.resize(width, height)
    y = arrow_tip(Screen { width: F64(width), height: F64(height) }, :left).y
    score = tab.bounding_box(css(".score"))
    expect score.y + score.height <= y - arrow_half_height
    expect y + arrow_half_height <= tab.bounding_box(css(".chart")).y
  }
}
