// The woods and the shingle along both shores.
import browser
import math { tau }
import ../rules/coast { headland }
import ../rules/vector { Vector }
import ./camera { Camera }
import ./palette { Palette }
import ./pen { Pen, scatter }

const trees_each_way = 190

// `inland` is 1 if the land lies toward greater y, and otherwise -1.
data Shore { y: F64, inland: F64 }

pub fn draw_shores(pen: Pen, camera: Camera, palette: Palette, width: F64) {
  for shore in [Shore { y: width, inland: 1.0 }, Shore { y: 0.0, inland: -1.0 }] {
    for row in reverse 0..3 { draw_woods(pen, camera, palette, shore, width, row) }
    if (shore.y - camera.place.y).abs() < 40.0 and 0.0 < camera.height < 12.0 {
      draw_shingle(pen, camera, palette, shore)
    }
  }
}

fn draw_woods(pen: Pen, camera: Camera, palette: Palette, shore: Shore, width: F64, row: Int) {
  pen.begin_path()
  for tree in -trees_each_way..trees_each_way {
    // Trees stand further apart, and are drawn wider, where they're only ever seen from far off.
    spacing = 2.6 + 0.00007 * F64(tree * tree)
    x = (F64(tree) + scatter(tree, F64(row))) * spacing
    setback = 20.0 + 18.0 * F64(row) + 16.0 * scatter(tree, 8.0) - headland(x, width)
    foot = camera.project(Vector { x, y: shore.y + shore.inland * setback }) else continue

    // A tree that's right under the camera would only be in the way.
    if foot.scale > 45.0 or foot.x < -80.0 or foot.x > camera.screen.width + 80.0 { continue }

    stand = 1.0 + 0.3 * (x / 37.0 + 2.0 * F64(row)).sin()
    height = (5.0 + 2.5 * F64(row) + 4.0 * scatter(tree, 9.0)) * stand * foot.scale
    trace_pine(pen, foot.x, foot.y, 0.95 * spacing * foot.scale, height)
  }

  haze = (shore.y - camera.place.y).abs() / 800.0 + 0.13 * F64(row)
  pen.fill_style = palette.trees.mix(palette.hills, haze).css()
  pen.fill()
}

// Pebbles are numbered along the shore, so that each stays put as the camera passes.
fn draw_shingle(pen: Pen, camera: Camera, palette: Palette, shore: Shore) {
  per_meter = 22.0
  nearest = (camera.place.x * per_meter).to_int_clamped(-100_000, 100_000)
  for tone in 0..3 {
    pen.begin_path()
    for pebble in nearest - 300..nearest + 300 {
      if pebble.floor_mod(3) != tone { continue }
      place = Vector {
        x: F64(pebble) / per_meter,
        y: shore.y + shore.inland * (4.0 * scatter(pebble, 1.0) - 0.15),
      }

      at = camera.project(place) else continue
      radius = (0.03 + 0.11 * scatter(pebble, 2.0).powi(3)) * at.scale
      pen.move_to(at.x + radius, at.y)
      pen.ellipse(at.x, at.y, radius, 0.5 * radius, 0, 0, tau)
    }

    pen.fill_style = palette.beach.mix(palette.trees, 0.7 - 0.3 * F64(tone)).css()
    pen.fill()
  }
}

fn trace_pine(pen: Pen, x: F64, y: F64, reach: F64, height: F64) {
  // A tall pine has tiers of branches, which a distant one is too small to show.
  tiers = if height > 40.0 { 4 } else { 1 }
  for tier in 0..tiers {
    share = F64(tier) / F64(tiers)
    bottom = y - 0.8 * height * share
    pen.move_to(x - reach * (1.0 - 0.85 * share), bottom)
    pen.line_to(x, max(y - height, bottom - 1.8 * height / F64(tiers)))
    pen.line_to(x + reach * (1.0 - 0.85 * share), bottom)
  }
}
