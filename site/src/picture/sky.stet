// Everything that's too far away to move as the stone does.
import browser
import ./camera { Camera, Point }
import ./palette { Palette }
import ./pen { Pen, fill_circle, fill_shape, glow, scatter }

pub fn draw_sky(pen: Pen, camera: Camera, palette: Palette) {
  air = pen.create_linear_gradient(0, camera.horizon, 0, camera.horizon - 0.8 * camera.focal_length)
  air.add_color_stop(0.06, palette.haze.css())
  air.add_color_stop(0.2, palette.low_sky.css())
  air.add_color_stop(0.46, palette.high_sky.css())
  air.add_color_stop(1, palette.zenith.css())
  pen.fill_style = air
  pen.fill_rect(0, 0, camera.screen.width, camera.horizon + 2.0)

  if palette.has_stars { draw_stars(pen, camera, palette) }
  draw_light(pen, camera, palette)
  draw_clouds(pen, camera, palette)
  for range in 0..3 { draw_hills(pen, camera, palette, range) }
}

fn draw_stars(pen: Pen, camera: Camera, palette: Palette) {
  for star in 0..420 {
    at = camera.project_sky(360.0 * scatter(star, 1.0), 5.0 + 26.0 * scatter(star, 2.0))
      else continue
    size = 0.8 + 1.2 * scatter(star, 3.0)
    pen.fill_style = palette.light.css(0.25 + 0.7 * scatter(star, 4.0))
    pen.fill_rect(at.x, at.y, size, size)
  }
}

fn draw_light(pen: Pen, camera: Camera, palette: Palette) {
  at = camera.project_sky(palette.light_heading, palette.light_elevation) else return
  glow(pen, at, 0.6 * camera.focal_length, palette.haze, 0.6, squash: 0.6)
  glow(pen, at, 0.14 * camera.focal_length, palette.light, 0.85)
  fill_circle(pen, at, 0.028 * camera.focal_length, palette.light.css())
}

fn draw_clouds(pen: Pen, camera: Camera, palette: Palette) {
  for cloud in 0..44 {
    heading = 360.0 * scatter(cloud, 5.0)
    elevation = 7.0 + 20.0 * scatter(cloud, 6.0)
    at = camera.project_sky(heading, elevation) else continue
    if (at.x - camera.screen.width / 2.0).abs() > camera.screen.width { continue }

    width = (1.2 + 2.2 * scatter(cloud, 7.0)) * at.scale
    glow(pen, at, width, palette.cloud, 0.6, squash: 0.03 + 0.003 * elevation)
  }
}

// Range 0 is the furthest, and so the tallest and palest.
fn draw_hills(pen: Pen, camera: Camera, palette: Palette, range: Int) {
  nearness = F64(range) / 2.0
  var outline: List<Point?> = [Point { x: 0.0, y: camera.horizon + 2.0, scale: 0.0 }]

  // The corners are at fixed headings, so that the skyline doesn't crawl as the camera turns.
  middle = camera.ahead.heading().round()
  for step in -75..=75 {
    heading = middle + F64(step)
    elevation = (5.6 - 3.2 * nearness) * skyline(heading, F64(range) + palette.light_heading)
    outline.push(camera.project_sky(heading, elevation))
  }

  outline.push(Point { x: camera.screen.width, y: camera.horizon + 2.0, scale: 0.0 })

  fill_shape(pen, outline, palette.hills_at(nearness).css())
}

// This is about 1 on average, and meets itself after a full turn.
fn skyline(heading: F64, seed: F64) -> F64 {
  turn = heading.to_radians()
  peaks = 1.0 - (4.0 * turn + 2.1 * seed).sin().abs()
  0.75
    + 0.45 * peaks
    + 0.2 * (5.0 * turn + seed).sin()
    + 0.09 * (23.0 * turn + 3.0 * seed).sin()
    + 0.035 * (61.0 * turn + seed).sin()
}
