// Works out the water's pixels. Each is a mix of the dark below and whatever the surface reflects
// there, so the waves that show are the ones that the stone meets.
//
// Rows are worked from the nearest to the furthest. A wave moves its pixel up the screen, and what
// lies behind it is skipped. This module runs as Wasm.
import ../rules/easing { ease }
import ../rules/vector { Vector }
import ../rules/water { Water }
import ./camera { Camera }
import ./palette { Color, Palette, gold }
import ./ripples { Ripples, walks }

// The mirror is the scenery as the water sees it. Its bottom row is level, and its top row is 45
// degrees up.
pub const mirror_width = 256
pub const mirror_height = 200

pub type Side = Int where 0 <= it <= 4096

// What to shade. The pixels cover the screen from the water's top down.
pub data Sheet {
  columns: Side,
  rows: Side,
  camera: Camera,
  palette: Palette,
  water: Water,
  // The waves go by the run's clock, and the ripples by one that also runs between throws.
  seconds: F64,
  ripple_seconds: F64 = 0.0,
  mirror: List<u8>,
} where mirror.size == 4 * mirror_width * mirror_height

// This keeps the ripples inside the Wasm, so that they aren't copied in for each frame.
pub unique type Shader { ripples: Ripples }

export fn new_shader() -> Shader { Shader { ripples: Ripples() } }

// Returns a red, a green, a blue and an opacity for each pixel.
export fn shade(shader: Shader, sheet: Sheet) -> List<u8> {
  var pixels = List.filled(4 * sheet.columns * sheet.rows, u8(255))
  var painted_from = List.filled(sheet.columns, sheet.rows)

  // Waves move pixels in from beyond each edge. So this starts below the screen, and goes on above
  // it until no gap is left.
  var index = sheet.rows + sheet.rows / 6 - 1
  while painted_from.any(top => top > 0) and sheet.below_horizon(index) > 0.0 {
    sheet.shade_row(sheet.row(index), shader.ripples, edit painted_from, edit pixels)
    index -= 1
  }

  pixels
}

// A line across the water at one depth from the camera, and the part of the water that it crosses.
data Row { depth: F64, left: Vector, step: Vector, water: Water }

fn Sheet.row(self, index: Int) -> Row {
  depth = @camera.height * @camera.focal_length / @below_horizon(index)
  (left, right) = (@camera.place_at(0.0, depth), @camera.place_at(@camera.screen.width, depth))
  Row {
    depth,
    left,
    step: (right - left) / F64(@columns),
    water: @water.along(left, right, @seconds),
  }
}

// How far down from the horizon a row's middle is, on the screen.
fn Sheet.below_horizon(self, index: Int) -> F64 {
  @camera.water_top() + (F64(index) + 0.5) * @row_height() - @camera.horizon
}

fn Sheet.row_height(self) -> F64 { (@camera.screen.height - @camera.water_top()) / F64(@rows) }

// How the water looks at one spot, before the ripples are added.
data Look {
  // The row that the spot is drawn at.
  top: F64,
  // Where in the mirror it looks, and how far a ripple moves that.
  mirror_x: F64,
  mirror_y: F64,
  roughness: F64,
  // How much of its color is reflection, and how much a wake's crest or the foam of chop.
  shine: F64,
  crest: F64,
  foam: F64,
  // Meters from the water's edge, which are negative on the water.
  inland: F64,
  // How far the land here has faded into the hills.
  distance: F64,
}

Look is vector

fn Sheet.look_at(self, row: Row, column: Int) -> Look {
  place = row.left + row.step * F64(column)
  var surface = row.water.surface_at(place, @seconds)

  // From far off, the short waves of chop would only make moiré patterns.
  blur = min(surface.chop, 1.0) * ease(row.depth / 70.0)
  surface.height *= 1.0 - blur
  surface.slope *= 1.0 - blur

  y = @camera.horizon + (@camera.height - surface.height) * @camera.focal_length / row.depth
  grazing = @camera.height / row.depth
  facing = surface.slope.dot(@camera.ahead)
  sideways = surface.slope.dot(@camera.ahead.turned_right())

  // Water mirrors almost everything at a glancing angle, and little when it faces the eye.
  glancing = 1.0 - (grazing + facing).clamp(0.0, 0.7)

  // The back of a wave would mirror the dark shore, which only makes the picture harder to read.
  elevation = 0.8 * grazing + max(1.3 * facing, -0.35 * grazing) + 0.25 * surface.chop
  Look {
    top: (y - @camera.water_top()) / @row_height(),
    mirror_x: F64(mirror_width) * (F64(column) / F64(@columns) - sideways * (0.2 + grazing)),
    mirror_y: F64(mirror_height) * (1.0 - elevation),
    roughness: F64(mirror_height) * (0.004 + 0.11 * min(grazing, 0.4) + 0.12 * surface.chop),
    shine: (0.16 + 0.78 * glancing * glancing) * (1.0 - 0.5 * surface.chop),
    crest: surface.wake * surface.height * 6.5 - 0.3,
    foam: surface.chop * (0.3 + surface.height * 9.0),
    inland: @water.inland(place),
    distance: min(row.depth / 800.0, 1.0),
  }
}

// A Look is slow to work out, so it's blended across spans of about half a meter.
fn Sheet.shade_row(self, row: Row, ripples: Ripples, edit painted_from: [Side], edit pixels: [u8]) {
  span = (0.5 / row.step.length()).to_int_clamped(3, 16)
  distance = 1.4 * row.depth.pow(1.5) / @camera.height.pow(0.75)
  (fine, coarse) = walks(row.left, row.step, distance, @ripple_seconds)
  var next = @look_at(row, 0)
  for first in 0..@columns by span {
    var look = next
    next = @look_at(row, first + span)
    change = (next - look) / F64(span)
    for column in first..min(first + span, @columns) {
      top: Side = look.top.to_int_clamped(0, 4096)
      if top < painted_from[column] {
        ripple = ripples.slope_at(fine, u32(column)) + ripples.slope_at(coarse, u32(column))
        color = @color_of(look, ripple)
        for y in top..painted_from[column] { put(edit pixels, y * @columns + column, color) }
        painted_from[column] = top
      }

      look += change
    }
  }
}

fn Sheet.color_of(self, look: Look, ripple: Vector) -> Color {
  x = (look.mirror_x + 0.5 * look.roughness * ripple.x).to_int_clamped(0, mirror_width - 1)
  y = (look.mirror_y + look.roughness * ripple.y).to_int_clamped(0, mirror_height - 1)
  at = 4 * (y * mirror_width + x)
  reflected = Color {
    red: F64(@mirror[at]),
    green: F64(@mirror[at + 1]),
    blue: F64(@mirror[at + 2]),
  }

  // The sun is far brighter than the mirror can hold, so its reflection isn't dimmed as much.
  glare = reflected.red + reflected.green - 465.0
  shine = if glare > 0.0 { min(look.shine + glare / 110.0, 1.0) } else { look.shine }
  var color = @palette.depths.mix(reflected, shine + 0.035 * ripple.y)

  crest = look.crest + 0.1 * ripple.y
  if crest > 0.0 { color = color.mix(gold, min(crest, 0.85)) }
  foam = look.foam * (1.0 + ripple.y) - 0.65
  if foam > 0.0 { color = color.mix(@palette.foam, min(foam, 0.7)) }
  if look.inland > -1.0 { @shore_color(color, look, ripple) } else { color }
}

// The shallows give way to wet sand, then dry, and then the floor of the woods.
fn Sheet.shore_color(self, water: Color, look: Look, ripple: Vector) -> Color {
  inland = look.inland + 0.05 * ripple.y
  if inland < 0.0 {
    return water.mix(@palette.beach, 0.35 * max(inland + 1.0, 0.0))
  }

  wet = 0.3 * max(1.0 - inland, 0.0)
  grass = ((inland - 7.0) / 9.0 + 0.3 * ripple.x).clamp(0.0, 1.0)
  ground = @palette.beach.mix(@palette.trees, 0.28 + 0.03 * ripple.x + wet + 0.66 * grass)
  ground.mix(@palette.hills_at(1.0), look.distance)
}

fn put(edit pixels: [u8], index: Int, color: Color) {
  pixels[4 * index] = u8(color.red.to_int_clamped(0, 255))
  pixels[4 * index + 1] = u8(color.green.to_int_clamped(0, 255))
  pixels[4 * index + 2] = u8(color.blue.to_int_clamped(0, 255))
}
