// Reads the rings back from the page, for any test that ends in the last view. It's here because
// only splashes.stet's own files know how far each ring has spread.
import test_tabs { BrowserTab, TestColor }
import ../outlook { Outlook }
import ../playing { camera_of, color_at, pass_frames }

// A ring lets some of the water through, so this goes by how green it is for its red.
fn outlook_shown(pixel: TestColor) -> Outlook {
  match 100 * pixel.g / pixel.r {
    0..=52 => :stop
    53..=77 => :rough
    78..=105 => :lift
    else => :clean
  }
}

// The twin has to be level with the page, and no key may be held if it's still flying.
pub fn expect_a_ring_round_every_touch(tab: BrowserTab, edit twin: Play) {
  // By then the replay's glows have faded, and can't be taken for rings.
  while twin.seconds_since_replay(twin.run.touches.size) < 2.0 { pass_frames(edit twin, 1) }

  // A large, sharp frame keeps the smallest rings apart.
  tab.resize(2560, 1440, pixel_ratio: 2.0)
  pass_frames(edit twin, 1)
  camera = camera_of(tab, twin)
  for touch in twin.run.touches {
    share = ring_shares(twin.age_of(touch)).first_where(it => 0.45 < it <= 0.7) else panic("one is")

    // A neighbor's ring could cross a few of these spots, but not all. The water's red is under 80.
    var in_its_color = 0
    for degrees in 0..360 by 45 {
      rim = touch.arrival.place + Vector.toward(F64(degrees)) * (reach_of(touch) * share.pow(1.5))
      pixel = color_at(tab, camera.project(rim, height: touch.arrival.surface.height))
      expect pixel.r > 100
      if outlook_shown(pixel) == outlook_of(touch) { in_its_color += 1 }
    }

    expect in_its_color > 4
  }
}
