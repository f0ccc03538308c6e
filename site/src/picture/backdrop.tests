import test_tabs { css, wait }
import ../playing { open_game }

test "in an upright window, the last view is water up to its top edge" with test_tabs {
  set_time_limit(4m)
  (width, height) = each((390, 800), (768, 1024))
  tab = open_game(width: width, height: height)
  tab.click("Throw")
  tab.key_down("right")
  wait(6s)
  expect tab.texts(css(".count"))[3] == "25"

  // The wake moves along the edge. Even its gold crests have little blue.
  for _ in 0..3 {
    wait(2s)
    for x in 0..width by 4 { expect tab.color_at(css("canvas"), F64(x), 0.0).b < 170 }
  }
}
