import browser
import site
import ./picture/backdrop { Backdrop }
import ./picture/camera { Camera, Pose, Screen }
import ./picture/palette { palette_of }
import ./rules/lake { Lake }
import ./rules/vector { Vector }

const config = site.Config { wasm: ["site/src/picture/shading"] }

fn draw(canvas: HTMLCanvasElement) {
  pen = canvas.get_context("2d") else return
  (width, height) = Window.size()
  canvas.width = width
  canvas.height = height
  backdrop = Backdrop()
  loop {
    seconds = await Window.next_frame() / 1000.0
    pose = Pose {
      place: Vector { y: 22.0 * (seconds % 10.0) },
      height: 3.0,
      heading: 0.0,
      horizon: 0.3,
    }

    camera = Camera(pose, Screen { width: F64(width), height: F64(height) })
    backdrop.draw(pen, camera, palette_of(:heron), Lake.heron.water, 3.0, 200_000.0)
  }
}

view Page() {
  <main>
    <canvas role="img" aria-label="The reservoir" on.mount={await draw(element)}></canvas>
  </main>
}
