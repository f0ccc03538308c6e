import test_tabs { css, wait }
import ./playing { open_game, throw_stone }

with test_tabs

test "the map shows the lake, the trail and the stone" {
  tab = throw_stone()
  wait(2s)
  expect tab.count(css(".chart .wake")) == 3 and tab.count(css(".chart .chop")) == 3
  expect tab.attribute(css(".trail"), "points") == "0.0,0.0 0.0,10.8 0.0,14.8"
  expect tab.attribute(css(".stone"), "transform") == "translate(0 14.8) rotate(0)"

  // The first boat starts at x = 16.6, and has gone 1.3 m to the right.
  expect tab.count(css(`.wake[points="-13.1,57.0 17.9,46.0 -13.1,35.0"]`)) == 1
}

test "the map's arrow turns the way that the stone does" {
  tab = throw_stone()
  tab.key_down("right")
  wait(1600ms)

  // A lean of about 27 degrees turns a fresh stone by 10. The map's y points up, so that's
  // negative.
  expect (tab.attribute(css(".stone"), "transform") else "").ends_with("rotate(-10)")
}

test "the map has each lake's gates in their places" {
  (lake, middles): (Literal, List<(Int, Int)>) = each(
    (".lake.heron", [(30, 0), (84, 10), (124, 22), (192, 8), (222, -12)]),
    (".lake.ferry", [(50, -8), (78, -20), (110, -24), (168, -2), (192, 14), (276, 8)]),
    (
      ".lake.long",
      [(52, 10), (80, 24), (114, 26), (172, 4), (198, -12), (280, -6), (332, 14), (382, 8)],
    ),
  )
  tab = open_game()
  tab.click(css(lake))
  tab.click("Throw")
  expect tab.count(css(".gate")) == middles.size
  for (out, right) in middles {
    expect tab.count(css(".gate [points='{right - 3}.0,{out}.0 {right + 3}.0,{out}.0']")) == 1
  }
}

test "the map rings the next gate, and marks those behind it" {
  tab = throw_stone()
  expect tab.attribute(css(".halo"), "cy") == "30"
  wait(4400ms)
  expect tab.attribute(css(".halo"), "cy") == "84" and tab.count(css(".gate.ahead")) == 3
  expect tab.attribute(css(".gate.passed polyline"), "points") == "-3.0,30.0 3.0,30.0"
}

test "on a phone, Long Water's map is wide, and slides to keep the stone and the next gate in it" {
  set_time_limit(120s)
  (width, height, least) = each((390, 800, 110.0), (568, 320, 96.0))
  tab = open_game(width: width, height: height)
  tab.click(css(".lake.long"))
  tab.click("Throw")

  // By the end of this, the next gate is the third.
  for _ in 0..7 {
    wait(2s)
    frame = tab.bounding_box(css(".chart"))
    expect frame.width >= least and tab.bounding_box(css(".chart svg")).width >= least
    for box in tab.bounding_boxes(css(".stone, .halo")) {
      expect frame.y <= box.y and box.y + box.height <= frame.y + frame.height
    }

    expect tab.bounding_box(css(".stone")).y > frame.y + 0.7 * frame.height
  }

  expect tab.attribute(css(".halo"), "cy") == "114"
}
