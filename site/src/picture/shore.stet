// The woods along both shores.
import browser
import ../rules/vector { Vector }
import ./camera { Camera }
import ./palette { Palette }
import ./pen { Pen, scatter }

const trees_each_way = 260

pub fn draw_shores(pen: Pen, camera: Camera, palette: Palette, width: F64) {
  for row in reverse 0..3 {
    setback = 26.0 + 16.0 * F64(row)
    draw_woods(pen, camera, palette, width + setback, row)

    draw_woods(pen, camera, palette, -setback, row)
  }
}

fn draw_woods(pen: Pen, camera: Camera, palette: Palette, y: F64, row: Int) {
  pen.begin_path()
  for tree in -trees_each_way..trees_each_way {
    // Trees stand further apart, and are drawn wider, where they're only ever seen from far off.
    spacing = 2.6 + 0.00016 * F64(tree * tree)
    x = (F64(tree) + scatter(tree, F64(row))) * spacing
    foot = camera.project(Vector { x, y: y + 8.0 * scatter(tree, 8.0) }) else continue

    // A tree that's right under the camera would only be in the way.
    if foot.scale > 30.0 { continue }
    if foot.x < -80.0 or foot.x > camera.screen.width + 80.0 { continue }

    stand = 1.0 + 0.3 * (x / 37.0 + 2.0 * F64(row)).sin()
    height = (5.0 + 2.5 * F64(row) + 4.0 * scatter(tree, 9.0)) * stand * foot.scale
    trace_pine(pen, foot.x, foot.y, 0.95 * spacing * foot.scale, height)
  }

  distance = (y - camera.place.y).abs()
  pen.fill_style =
    palette.trees.mix(palette.hills, min(distance / 700.0 + 0.16 * F64(row), 0.9)).css()
  pen.fill()
}

fn trace_pine(pen: Pen, x: F64, y: F64, reach: F64, height: F64) {
  // A tall pine has tiers of branches, which a distant one is too small to show.
  tiers = if height > 40.0 { 4 } else { 1 }
  for tier in 0..tiers {
    share = F64(tier) / F64(tiers)
    bottom = y - 0.8 * height * share
    pen.move_to(x - reach * (1.0 - 0.85 * share), bottom)
    pen.line_to(x, max(y - height, bottom - 1.8 * height / F64(tiers)))
    pen.line_to(x + reach * (1.0 - 0.85 * share), bottom)
  }
}
