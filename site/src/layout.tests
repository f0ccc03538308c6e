import test_tabs { BrowserTab, css }
import ./playing { open_game }

with test_tabs

fn expect_apart(tab: BrowserTab, parts: [Literal]) {
  boxes = parts.map(part => tab.bounding_box(css(part)))
  for index, one in boxes {
    for other in boxes[..index] {
      is_beside = one.x >= other.x + other.width or other.x >= one.x + one.width
      expect is_beside or one.y >= other.y + other.height or other.y >= one.y + one.height
    }
  }
}

test "the map doesn't cover the spin gauge on a small tablet" {
  tab = open_game(width: 712, height: 1138)
  tab.click("Throw")
  expect_apart(tab, [".chart", ".instruments"])
}

test "the first card doesn't cover the title on a small phone that's held sideways" {
  expect_apart(open_game(width: 568, height: 320), [".title", ".welcome"])
}
