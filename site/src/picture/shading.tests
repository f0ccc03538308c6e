import ../rules/boat { Boat }
import ../rules/lake { Lake }
import ../rules/patch { Patch }
import ../rules/run { landed_at }
import ./camera { Pose, Screen }
import ./palette { palette_of }

// The water is 100 pixels square, and a spot `d` meters ahead is in row 1350 / d.
const overhead = Camera(
  Pose { place: Vector { y: 10.0 }, height: 10.0, heading: 0.0, horizon: 0.5 },
  Screen { width: 100.0, height: 200.0 },
)

fn shaded(
  water: Water,
  camera: Camera = overhead,
  palette: Palette = palette_of(:heron),
  seconds: F64 = 0.0,
) -> List<u8> {
  mirror = List.filled(4 * mirror_width * mirror_height, u8(90))
  shade(new_shader(), Sheet { columns: 100, rows: 100, camera, palette, water, seconds, mirror })
}

fn red(pixels: [u8], x: Int, y: Int) -> Int { pixels[4 * (100 * y + x)] }

test "a wake's crest is bright just where the rules put it" {
  // 20 m behind this boat, straight ahead of the camera, its near crest is 30 m away.
  boat = Boat { start: Vector { x: 20.0, y: 47.07 }, bow: Vector { x: 1.0 } }
  pixels = shaded(Water { width: 500.0, boats: [boat] })
  expect red(pixels, 50, 44) > 150
  expect red(pixels, 50, 41) < 90 and red(pixels, 50, 48) < 90
  expect red(shaded(Water { width: 500.0 }), 50, 44) < 90
}

test "chop shows on its own side, and leaves the rest alone" {
  patch = Patch { middle: Vector { x: -6.0, y: 40.0 }, radius: 5.0, waves: :chop }
  (choppy, still) =
    (shaded(Water { width: 500.0, patches: [patch] }), shaded(Water { width: 500.0 }))
  for y in 0..100 {
    for x in 0..100 {
      if x > 60 or y > 56 or y < 36 { expect red(choppy, x, y) == red(still, x, y) }
    }
  }

  expect red(choppy, 23, 45) != red(still, 23, 45)
}

test "the beach begins at the far shore" {
  pixels = shaded(Water { width: 60.0 })

  // Dry sand has a red of about 117.
  expect (red(pixels, 50, 25) - 117).abs() <= 5 and red(pixels, 50, 29) < 90
}

type Sideways = Int where -1000 <= it <= 1000

test "a stone skips where water is drawn, and nowhere else" (
  lake: Lake,
  x: Sideways,
  is_far: Bool,
) {
  // In this light only the land has much red, and the shallows have less than half as much.
  sand = Color(0xff0000)
  palette = Palette { ..palette_of(lake), beach: sand, trees: sand, depths: Color(0) }
  water = Water { width: lake.water.width }
  for out in [0.5, 4.0, 12.0, 30.0, 90.0] {
    place = Vector { x: F64(x), y: if is_far { water.width - out } else { out } }

    // The ripples move the edge that's drawn by a few centimeters.
    if water.inland(place).abs() < 0.2 { continue }

    // This puts the spot in the middle of the bottom half of the water.
    camera = Camera { ..overhead, place: place - Vector { y: 1.8 }, height: 1.0 }
    is_drawn_as_land = red(shaded(water, camera: camera, palette: palette), 50, 75) > 200
    expect landed_at(water, place.x, place.y).touches.is_empty() == is_drawn_as_land
  }
}

type Altitude = Int where 2 <= it <= 80
type Percent = Int where -100 <= it <= 50

test "every pixel of the water is painted, from any camera" (
  lake: Lake,
  height: Altitude,
  horizon: Percent,
  heading: i16,
  seconds: u8,
) {
  // A pixel starts out white, which no water is under this gray sky.
  for boat in lake.water.boats[..2] {
    place = boat.wake_middle(F64(seconds)) - Vector.toward(F64(heading)) * F64(height)
    pose = Pose { place, height: F64(height), heading: F64(heading), horizon: F64(horizon) / 100.0 }
    pixels = shaded(lake.water, camera: Camera(pose, overhead.screen), seconds: F64(seconds))
    expect not pixels.chunks(4).any(pixel => pixel.all(part => part == 255))
  }
}
