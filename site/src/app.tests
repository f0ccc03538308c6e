import test_tabs { css, open_tab, wait }

test "the page opens on a warm sky over dark water" with test_tabs {
  tab = open_tab("/")
  wait(100ms)
  sky = tab.color_at(css("canvas"), 300.0, 130.0)
  water = tab.color_at(css("canvas"), 100.0, 780.0)
  expect sky.r > 200 and sky.r > sky.b
  expect water.r < 100 and water.b > water.r
}
