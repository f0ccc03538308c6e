// Chooses how many pixels of water to work out, so that a slow device gets softer water and not a
// slower game.
import ./picture/camera { Screen }

const fewest_pixels = 30_000.0
const most_pixels = 420_000.0

// Drawing should take about this long, which leaves the browser time for the rest of a frame.
const quickest_millis = 7.0
const slowest_millis = 11.0

pub type Detail { pixels: F64 = 120_000.0 }

pub fn Detail.new() -> Detail { Detail {} }

pub fn Detail.pixels_for(self, screen: Screen) -> F64 {
  min(@pixels, 0.4 * screen.width * screen.height)
}

pub fn Detail.adjust(edit self, drawing_millis: F64) {
  if drawing_millis > slowest_millis { @pixels = max(@pixels * 0.95, fewest_pixels) }
  if drawing_millis < quickest_millis { @pixels = min(@pixels * 1.03, most_pixels) }
}

test "the detail settles on what the device can draw in time" {
  pixels_per_milli = each(5000.0, 15_000.0, 40_000.0)
  var detail = Detail()
  for _ in 0..120 { detail.adjust(detail.pixels / pixels_per_milli) }
  expect 7.0 <= detail.pixels / pixels_per_milli <= 11.0
}
