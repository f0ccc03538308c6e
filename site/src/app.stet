import browser
import ./picture/camera { Camera, Pose, Screen }
import ./picture/palette { palette_of }
import ./picture/shore { draw_shores }
import ./picture/sky { draw_sky }
import ./rules/lake { Lake }
import ./rules/vector { Vector }

fn draw(canvas: HTMLCanvasElement) {
  pen = canvas.get_context("2d") else return
  (width, height) = Window.size()
  canvas.width = width
  canvas.height = height
  pose = Pose { place: Vector {}, height: 3.0, heading: 0.0, horizon: 0.3 }
  camera = Camera(pose, Screen { width: F64(width), height: F64(height) })
  palette = palette_of(:heron)
  draw_sky(pen, camera, palette)
  pen.fill_style = palette.depths.css()
  pen.fill_rect(0, camera.horizon, width, height)
  draw_shores(pen, camera, palette, Lake.heron.water.width)
}

view Page() {
  <main>
    <canvas role="img" aria-label="The reservoir" on.mount={draw(element)}></canvas>
  </main>
}
