// Helpers for the page tests.
import test_tabs { BrowserTab, css, open_blank_tab, wait }

// Every frame has to be drawn, so the tests use few of them, in a small window.
pub fn open_game(width: Int = 700, height: Int = 540) -> BrowserTab {
  tab = open_blank_tab()
  tab.resize(width, height)
  tab.set_frame_rate(5)
  tab.visit("/")

  // This is a whole number of frames, so a twin that takes steps of 200 ms keeps the page's time.
  wait(600ms)
  tab
}

pub fn throw_stone() -> BrowserTab {
  tab = open_game()
  tab.click("Throw")
  tab
}

// The stone's nose and edge against the water, as the dial shows them.
pub fn dial(tab: BrowserTab) -> (F64, F64) { (-dot(tab, "cy"), dot(tab, "cx")) }

fn dot(tab: BrowserTab, name: Str) -> F64 {
  tab.attribute(css(".dial circle"), name)?.to_float() else panic("the dial has no dot")
}
