// The sky, the shores and the water that mirrors them.
import browser
import ../play { Play }
import ../rules/easing { ease }
import ./camera { Camera }
import ./palette { Palette }
import ./pen { Pen }
import ./shading { Shader, Sheet, Side, mirror_height, mirror_width }
import ./shore { draw_shores }
import ./sky { draw_sky }

// This keeps two small canvases off the screen: one for what the water reflects, and one for the
// water's pixels.
pub type Backdrop { mirror: Pen, sheet: Pen, shader: Shader }

pub fn Backdrop.new() -> Backdrop {
  Backdrop { mirror: hidden_pen(), sheet: hidden_pen(), shader: shading.new_shader() }
}

fn hidden_pen() -> Pen {
  canvas = document.create_element("canvas")
  canvas.width = mirror_width
  canvas.height = mirror_height
  canvas.get_context("2d", will_read_frequently: true) else panic("a new canvas has a 2D context")
}

// The water is worked out for about `pixel_count` pixels, and stretched to fit.
pub fn Backdrop.draw(
  self,
  pen: Pen,
  camera: Camera,
  palette: Palette,
  play: Play,
  pixel_count: F64,
) {
  water = play.run.water
  (width, height) = (camera.screen.width, camera.screen.height - camera.water_top())

  // Ripples lie across the screen, so rows matter more than columns.
  shape = (0.6 * width / height).sqrt()
  columns: Side = (pixel_count.sqrt() * shape).to_int_clamped(1, 2048)
  rows: Side = (pixel_count.sqrt() / shape).to_int_clamped(1, 2048)

  mirror = @reflect(camera, palette, play)
  sheet = Sheet {
    columns,
    rows,
    camera,
    palette,
    water,
    seconds: play.water_seconds(),
    ripple_seconds: play.clock,
    mirror,
  }

  image = ImageData(Uint8ClampedArray(shading.shade(@shader, sheet)), columns, sh: rows)
  if @sheet.canvas.width != columns { @sheet.canvas.width = columns }
  if @sheet.canvas.height != rows { @sheet.canvas.height = rows }
  @sheet.put_image_data(image, 0, 0)

  draw_sky(pen, camera, palette)
  pen.draw_image(@sheet.canvas, 0, camera.water_top(), width, height)
  draw_shores(pen, camera, palette, water.width)
}

// A reflection is what a camera would see from as far below the water as ours is above it.
fn Backdrop.reflect(self, camera: Camera, palette: Palette, play: Play) -> List<u8> {
  below = Camera { ..camera, height: -camera.height, horizon: camera.focal_length }
  (across, down) = (F64(mirror_width) / camera.screen.width, F64(mirror_height) / below.horizon)
  @mirror.set_transform(across, 0, 0, down, 0, 0)
  draw_sky(@mirror, below, palette)

  // From high up, the ripples would break the trees' reflection into blotches.
  @mirror.global_alpha = 1.0 - ease((camera.height - 6.0) / 24.0)
  draw_shores(@mirror, below, palette, play.run.water.width)
  @mirror.global_alpha = 1
  @mirror.get_image_data(0, 0, mirror_width, mirror_height).data.list()
}
