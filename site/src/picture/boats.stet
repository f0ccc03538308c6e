// The launches that make the wakes. Each carries a gold lamp, so that it can be found from far off.
import browser
import ../rules/boat { Band, hull_length }
import ../rules/vector { Vector }
import ../rules/water { Water }
import ./camera { Camera }
import ./palette { Color, Palette, gold }
import ./pen { Pen, fill_circle, fill_shape, glow, trace_line }

const hull_paints = [Color(0xc8452f), Color(0x2f7f8c), Color(0xd9a032)]
const white_paint = Color(0xf3ead8)
const lamp_height = 2.7

pub fn draw_boats(pen: Pen, camera: Camera, palette: Palette, water: Water, seconds: F64) {
  furthest_first = List
    .filled_by(water.boats.size, index => index)
    .sorted_by(index => -camera.depth_of(water.boats[index].place(seconds)))
  for index in furthest_first {
    boat = water.boats[index]
    place = boat.place(seconds)
    foot = camera.project(place) else continue
    glow(pen, foot, hull_length * 0.8 * foot.scale, palette.depths, 1.0, squash: 0.16)
    for band in Band.all {
      draw_band(pen, camera, palette, place, boat.bow, band, paint_of(band, index, palette))
    }

    draw_lamp(pen, camera, palette, place)
  }
}

fn paint_of(band: Band, boat_index: Int, palette: Palette) -> Color {
  match band {
    :side => hull_paints[boat_index % hull_paints.size]
    :windows => palette.depths
    :rail | :sill | :roof => white_paint
  }
}

fn draw_band(
  pen: Pen,
  camera: Camera,
  palette: Palette,
  place: Vector,
  bow: Vector,
  band: Band,
  paint: Color,
) {
  spokes = band.spokes(bow)
  for corner, from in spokes {
    to = spokes[(corner + 1) % spokes.size]
    outward = -(to - from).turned_right() / (to - from).length()
    if outward.dot(camera.place - place - from) <= 0.0 { continue }

    side = [
      camera.project(place + from * band.taper, height: band.bottom),
      camera.project(place + to * band.taper, height: band.bottom),
      camera.project(place + to, height: band.top),
      camera.project(place + from, height: band.top),
    ]
    dimness = 0.34 - 0.16 * outward.dot(Vector.toward(palette.light_heading + 60.0))
    fill_shape(pen, side, paint.mix(palette.hills, dimness).css())
  }

  deck = spokes.map(spoke => camera.project(place + spoke, height: band.top))
  fill_shape(pen, deck, paint.mix(palette.low_sky, 0.3).css())
}

fn draw_lamp(pen: Pen, camera: Camera, palette: Palette, place: Vector) {
  lamp = camera.project(place, height: lamp_height) else return
  pen.stroke_style = palette.trees.css()
  pen.line_width = max(0.05 * lamp.scale, 0.6)
  pen.begin_path()
  trace_line(pen, [camera.project(place, height: Band.roof.top), lamp])
  pen.stroke()
  glow(pen, lamp, max(0.8 * lamp.scale, 11.0), gold, 0.8)
  fill_circle(pen, lamp, max(0.11 * lamp.scale, 1.8), gold.mix(palette.light, 0.5).css())
}
