import test_tabs { css, wait }
import ./picture/camera { Screen }
import ./picture/room { Layout, usual_layout }
import ./playing { open_game, throw_stone }

with test_tabs

test "the result can be hidden and shown, and the next run's is shown again" {
  set_time_limit(120s)
  tab = open_game(width: 455, height: 217)
  tab.click("Throw")
  tab.key_down("down")
  expect not tab.is_visible("Hide result")
  wait(3s)
  tab.click("Hide result")
  wait(1s)
  expect not tab.is_visible("It dug in") and tab.is_focused("Show result")
  tab.press("enter")
  expect tab.is_visible("It dug in") and tab.is_focused("Throw again")
  tab.press("enter")
  wait(3s)
  expect tab.is_visible("It dug in") and tab.is_visible("Hide result")
}

test "left alone on Heron Reach, the stone gets the result that README.md gives" {
  set_time_limit(4m)
  tab = throw_stone()
  wait(26s)
  expect tab.texts(css("h2")) == ["Out of speed"]
  expect tab.texts(css(".count, .total")) == ["10", "1", "of 5", "25", "143", "1"]
}

test "a key that's held from the throw ends the run in its own way" {
  set_time_limit(120s)
  (key, headline, skips, meters) = each(
    ("up", "It stalled", "1", "21"),
    ("left", "It sliced in", "5", "36"),
    ("right", "Out of speed", "5", "25"),
  )
  tab = throw_stone()
  tab.key_down(key)
  wait(9s)
  expect tab.texts(css("h2")) == [headline] and tab.texts(css(".count"))[2..4] == [skips, meters]
}

test "the style sheet changes layout at the sizes at which the rings' room does" {
  set_time_limit(120s)
  tab = throw_stone()
  tab.key_down("down")
  wait(4s)
  for (width, height) in [
    (901, 521), (900, 521), (641, 521), (640, 521), (479, 520), (480, 520), (641, 520), (901, 520),
  ] {
    tab.resize(width, height)
    (words, figures) = (tab.bounding_box(css("hgroup")), tab.bounding_box(css("dl")))
    button = tab.bounding_box("Throw again")
    shown: Layout = if words.x + words.width <= figures.x {
      :wide
    } else if figures.y + figures.height <= button.y {
      :stacked
    } else if button.height < 40.0 {
      :sideways
    } else {
      :medium
    }

    expect shown == usual_layout(Screen { width: F64(width), height: F64(height) })
  }
}
