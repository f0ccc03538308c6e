import test_tabs { BrowserTab, css, wait }
import ./picture/camera { Screen }
import ./picture/room { reserved_height }
import ./playing { open_game, throw_stone }

with test_tabs

fn expect_apart(tab: BrowserTab, parts: [Literal]) {
  boxes = parts.map(part => tab.bounding_box(css(part)))
  for index, one in boxes {
    for other in boxes[..index] {
      is_beside = one.x >= other.x + other.width or other.x >= one.x + one.width
      expect is_beside or one.y >= other.y + other.height or other.y >= one.y + one.height
    }
  }
}

test "the map doesn't cover the spin gauge on a small tablet" {
  tab = open_game(width: 712, height: 1138)
  tab.click("Throw")
  expect_apart(tab, [".chart", ".instruments"])
}

test "the first card doesn't cover the title on a small phone that's held sideways" {
  expect_apart(open_game(width: 568, height: 320), [".title", ".welcome"])
}

// These are common sizes, and those on each side of the style sheets' limits.
const widths = [320, 360, 420, 421, 480, 568, 640, 641, 712, 760, 761, 900, 901, 1024, 1920]
const heights = [320, 360, 420, 421, 480, 520, 521, 540, 541, 640, 800, 1138]

const other_windows: List<(Int, Int)> = [(1280, 800), (700, 540), (740, 360)]

fn in_any_window(tab: BrowserTab, check: fn(Screen)) {
  for (width, height) in widths.flat_map(width => heights.map(it => (width, it))) + other_windows {
    if max(width, height) < 480 { continue }
    tab.resize(width, height)
    check(Screen { width: F64(width), height: F64(height) })
  }
}

fn expect_apart_on_screen(tab: BrowserTab, screen: Screen, parts: [Literal]) {
  expect_apart(tab, parts)
  for part in parts {
    box = tab.bounding_box(css(part))
    expect 0.0 <= box.x <= screen.width - box.width and 0.0 <= box.y <= screen.height - box.height
  }
}

// These are the widest figures that each lake can show.
const full_records = `{"bests":{"heron":{"meters":249,"skips":100,"points":350},"ferry":{"meters":319,"skips":100,"points":470},"long":{"meters":419,"skips":100,"points":770}}}`

test "the first screen fits any window, with or without records, and no part covers another" {
  set_time_limit(6m)
  tab = open_game()
  if each(false, true) { tab.store(:local, "records", full_records) }
  in_any_window(tab, screen => {
    expect_apart_on_screen(tab, screen, [".title", ".welcome", ".toolbar"])
    title = tab.bounding_box(css(".title"))
    expect tab.bounding_box(css(".welcome")).y > title.y + title.height
    expect not tab.overflows_horizontally(css(".welcome"))
  })
}

test "the instruments fit any window, and none covers another" {
  set_time_limit(3m)
  tab = throw_stone()
  in_any_window(tab, screen => {
    expect_apart_on_screen(tab, screen, [".score", ".toolbar", ".chart", ".instruments"])
    expect tab.bounding_box(css(".instruments")).x >= 8.0
  })
}

test "the result keeps to its room in any window, with or without records, clear of the toolbar" {
  set_time_limit(6m)
  tab = open_game()
  if each(false, true) { tab.store(:local, "records", full_records) }
  tab.click("Throw")
  tab.key_down("down")
  wait(4s)
  in_any_window(tab, screen => {
    expect_apart_on_screen(tab, screen, [".toolbar", ".result"])
    (card, room) = (tab.bounding_box(css(".result")), reserved_height(screen))
    expect card.y >= screen.height - room and card.height + 16.0 <= room
    expect not tab.overflows_horizontally(css(".result, dl"))

    // A phone that's held sideways keeps at least half of its height for the rings.
    if screen.width >= 480.0 and screen.height <= 520.0 { expect room <= screen.height / 2.0 }
  })
}

test "the pause card fits the smallest windows" {
  (width, height) = each((568, 320), (480, 320), (641, 320), (320, 480))
  tab = open_game(width: width, height: height)
  for button in ["Throw", "Pause"] { tab.click(button) }
  expect tab.bounding_box(css(".paused")).y >= 0.0
    and not tab.overflows_horizontally(css(".paused"))
}
