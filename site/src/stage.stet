// The canvas, and the loop that moves the game on and draws it.
import browser
import ./controls
import ./detail { Detail }
import ./game
import ./picture/backdrop { Backdrop }
import ./picture/camera { Camera, Screen }
import ./picture/overview { pose_for }
import ./picture/palette { palette_of }
import ./picture/pen { Pen }
import ./picture/room { Card, Overlay }
import ./picture/scene { draw_scene }

// A longer stall than this doesn't count as time in the game.
const longest_frame_millis = 250.0

pub view Stage() {
  <canvas
    role="img"
    aria-label="The reservoir"
    on.mount={await animate(element)}
    on.pointerdown={if game.phase == :flying { controls.start_drag(event) }}
    on.pointermove={controls.drag(event)}
    on.pointerup={controls.end_drag(event)}
    on.pointercancel={controls.end_drag(event)}
  ></canvas>
}

fn animate(canvas: HTMLCanvasElement) {
  pen = canvas.get_context("2d", alpha: false) else return
  backdrop = Backdrop()
  var detail = Detail()
  var last_frame = await Window.next_frame()
  loop {
    now = await Window.next_frame()
    game.advance(min(now - last_frame, longest_frame_millis) / 1000.0)
    last_frame = now

    started = Clock.monotonic()
    screen = fit_to_window(pen)
    is_calm = Window.matches_media("(prefers-reduced-motion: reduce)")
    overlay = if game.phase == :over { measure_overlay(screen) } else { Overlay {} }
    camera = Camera(pose_for(game.play, screen, is_calm, overlay: overlay), screen)
    draw_scene(pen, backdrop, camera, palette_of(game.lake), game.play, detail.pixels_for(screen))
    detail.adjust(F64((Clock.monotonic() - started).ms()))
  }
}

// Gives the canvas the screen's own pixels, and has the pen count in CSS pixels.
fn fit_to_window(pen: Pen) -> Screen {
  (width, height) = Window.size()
  screen = Screen { width: F64(max(width, 1)), height: F64(max(height, 1)) }
  ratio = min(window.device_pixel_ratio, 2.0)
  (columns, rows) =
    ((screen.width * ratio).to_int_clamped(), (screen.height * ratio).to_int_clamped())
  if pen.canvas.width != columns { pen.canvas.width = columns }
  if pen.canvas.height != rows { pen.canvas.height = rows }
  pen.set_transform(ratio, 0, 0, ratio, 0, 0)
  screen
}

// The toolbar and the card follow the size of the browser's text, so only the layout knows how far
// they reach.
fn measure_overlay(screen: Screen) -> Overlay {
  toolbar = document.query_selector(".toolbar") else panic("the toolbar is always there")
  Overlay { toolbar_bottom: toolbar.get_bounding_client_rect().bottom, card: measure_card(screen) }
}

fn measure_card(screen: Screen) -> Card {
  if game.is_result_hidden { return :hidden }
  card = document.query_selector(".result")?.as<HTMLElement>() else return :coming

  // Its offset leaves out the card's slide into place.
  :shown(screen.height - F64(card.offset_top))
}
