import test_tabs { BrowserTab, css, wait }
import ./picture/camera { Screen }
import ./picture/room { reserved_height }
import ./playing { open_game }

with test_tabs

fn expect_apart(tab: BrowserTab, parts: [Literal]) {
  boxes = parts.map(part => tab.bounding_box(css(part)))
  for index, one in boxes {
    for other in boxes[..index] {
      is_beside = one.x >= other.x + other.width or other.x >= one.x + one.width
      expect is_beside or one.y >= other.y + other.height or other.y >= one.y + one.height
    }
  }
}

test "the map doesn't cover the spin gauge on a small tablet" {
  tab = open_game(width: 712, height: 1138)
  tab.click("Throw")
  expect_apart(tab, [".chart", ".instruments"])
}

test "the first card doesn't cover the title on a small phone that's held sideways" {
  expect_apart(open_game(width: 568, height: 320), [".title", ".welcome"])
}

// These are common sizes, and those on each side of the style sheets' limits.
const widths = [320, 360, 420, 421, 480, 568, 640, 641, 712, 760, 761, 900, 901, 1024, 1920]
const heights = [320, 360, 420, 421, 480, 520, 521, 540, 541, 640, 800, 1138]

fn expect_apart_in_any_window(tab: BrowserTab, parts: [Literal]) {
  for width in widths {
    for height in heights {
      if max(width, height) < 480 { continue }
      tab.resize(width, height)
      expect_apart(tab, parts)
      for part in parts {
        box = tab.bounding_box(css(part))
        expect 0.0 <= box.x <= F64(width) - box.width and 0.0 <= box.y <= F64(height) - box.height
      }
    }
  }
}

test "the parts of the first screen fit any window, and none covers another" {
  set_time_limit(3m)
  expect_apart_in_any_window(open_game(), [".title", ".welcome", ".toolbar"])
}

// These are the widest figures that each lake can show.
const full_records = `{"bests":{"heron":{"meters":249,"skips":100,"points":350},"ferry":{"meters":319,"skips":100,"points":470},"long":{"meters":419,"skips":100,"points":770}}}`

test "the first screen still fits when every lake has points" {
  set_time_limit(3m)
  tab = open_game()
  tab.store(:local, "records", full_records)
  expect_apart_in_any_window(tab, [".title", ".welcome", ".toolbar"])
}

test "the result keeps to its room, which is at most half of a phone that's held sideways" {
  set_time_limit(3m)
  tab = open_game()
  tab.store(:local, "records", full_records)
  tab.click("Throw")
  tab.key_down("down")
  wait(4s)
  for width in widths {
    for height in heights {
      if max(width, height) < 480 { continue }
      tab.resize(width, height)
      room = reserved_height(Screen { width: F64(width), height: F64(height) })
      expect tab.bounding_box(css(".result")).y >= F64(height) - room
      expect not tab.overflows_horizontally(css(".result, dl"))
      if width >= 480 and height <= 520 { expect room <= F64(height) / 2.0 }
    }
  }
}

test "the instruments fit any window, and none covers another" {
  set_time_limit(3m)
  tab = open_game()
  tab.click("Throw")
  expect_apart_in_any_window(tab, [".score", ".toolbar", ".chart", ".instruments"])
}

test "the result fits any window, and leaves the sound button clear" {
  set_time_limit(3m)
  tab = open_game()
  tab.click("Throw")
  tab.key_down("down")
  wait(4s)
  expect_apart_in_any_window(tab, [".toolbar", ".result"])
}

test "the pause card fits the smallest windows" {
  (width, height) = each((568, 320), (480, 320), (641, 320), (320, 480))
  tab = open_game(width: width, height: height)
  for button in ["Throw", "Pause"] { tab.click(button) }
  expect tab.bounding_box(css(".paused")).y >= 0.0
    and not tab.overflows_horizontally(css(".paused"))
}
