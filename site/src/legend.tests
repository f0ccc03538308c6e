import test_tabs { css }
import ./playing { dial, open_game, throw_stone }

with test_tabs

test "the first card explains the gates, the map and the dial, inside any window" {
  (width, height) = each((1280, 800), (568, 320), (320, 480))
  tab = open_game(width: width, height: height)
  tab.click("How it works")
  expect tab.texts(css("h3")) == ["Gates", "The map", "The dial"]
    and tab.has_text(css("dialog"), "A swell")
  expect tab.has_text(css("dialog"), "the skip bites") and tab.count(css("dialog .bite")) == 2
  expect dial(tab) == (30.0, 2.0) and tab.attribute(css(".dial circle"), "fill") == "#9ff5d8"
  box = tab.bounding_box(css("dialog"))
  expect 0.0 <= box.x <= F64(width) - box.width and 0.0 <= box.y <= F64(height) - box.height
  expect not tab.overflows_horizontally(css("dialog"))
  tab.click("Close")
  expect tab.count(css("dialog")) == 0
}

test "Escape closes the explanation, and leaves the run paused" {
  tab = throw_stone()
  for button in ["Pause", "How it works"] { tab.click(button) }
  tab.press("escape")
  expect tab.count(css("dialog")) == 0 and tab.is_visible("Resume")
  tab.press("escape")
  expect tab.is_visible("Pause")
}
