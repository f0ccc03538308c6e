// Helpers for the page tests.
import test_tabs { BrowserTab, TestColor, css, open_blank_tab, wait }
import ./picture/camera { Camera, Point, Screen }
import ./picture/overview { pose_for }
import ./play { Play }
import ./rules/tilt { Tilt }

// Every frame has to be drawn, so the tests use few of them, in a small window.
pub fn open_game(width: Int = 700, height: Int = 540, frame_rate: Int = 5) -> BrowserTab {
  tab = open_blank_tab()
  tab.resize(width, height)
  tab.set_frame_rate(frame_rate)
  tab.visit("/")

  // This is a whole number of frames, so a twin that takes steps of 200 ms keeps the page's time.
  wait(600ms)
  tab
}

pub fn throw_stone() -> BrowserTab {
  tab = open_game()
  tab.click("Throw")
  tab
}

// The stone's nose and edge against the water, as the dial shows them.
pub fn dial(tab: BrowserTab) -> (F64, F64) { (-dot(tab, "cy"), dot(tab, "cx")) }

fn dot(tab: BrowserTab, name: Str) -> F64 {
  tab.attribute(css(".dial circle"), name)?.to_float() else panic("the dial has no dot")
}

// A twin is a Play that a test keeps level with the page's, to know what the page should show. This
// moves them on together, and `push` has to be that of the keys that are held.
pub fn pass_frames(edit twin: Play, frames: Int, push: Tilt = Tilt {}) {
  for _ in 0..frames {
    wait(200ms)
    twin.advance(0.2, push)
  }
}

pub fn camera_of(tab: BrowserTab, twin: Play) -> Camera {
  box = tab.bounding_box(css("canvas"))
  screen = Screen { width: box.width, height: box.height }
  Camera(pose_for(twin, screen, false), screen)
}

pub fn color_at(tab: BrowserTab, point: Point?) -> TestColor {
  at = point else panic("it's behind the camera")
  tab.color_at(css("canvas"), at.x, at.y)
}

// How far the furthest of a pixel's red, green and blue is from a color such as "#ffcf5c".
pub fn distance(pixel: TestColor, color: Str) -> Int {
  hex = color[1..].parse_digits(16) else panic("a color is in hex")
  max(
    (pixel.r - (hex >> 16)).abs(),
    max((pixel.g - ((hex >> 8) & 255)).abs(), (pixel.b - (hex & 255)).abs()),
  )
}
