// The fine ripples that make the reflections shiver. They're only for show, and the stone can't
// feel them.
import math { tau }
import random
import ../rules/vector { Vector }

const tile_size = 256

// A square of slopes that repeats without a seam. Most are between -1 and 1.
pub type Ripples { slopes: List<Vector> } where slopes.size == tile_size * tile_size

pub fn Ripples.new() -> Ripples {
  var slopes = List.filled(tile_size * tile_size, Vector {})
  var rng = random.new(7)
  cosines = List.filled_by(tile_size, step => (tau * F64(step) / F64(tile_size)).cos())
  for _ in 0..30 {
    (across, along) = (rng.between(-11, 11), rng.between(4, 22))
    direction = Vector { x: F64(across), y: F64(along) }
    steepest = direction * (0.22 / direction.length())
    phase = rng.below(tile_size)
    for cell in 0..slopes.size {
      steps = across * (cell % tile_size) + along * (cell / tile_size) + phase
      slopes[cell] += steepest * cosines[steps.floor_mod(tile_size)]
    }
  }

  Ripples { slopes }
}

// A walk across the tile, one pixel at a time. Each number is a share of the tile, in 32 bits, so
// that it wraps round by itself.
pub type Walk { x: u32, y: u32, step_x: u32, step_y: u32, weight: F64 }

// Ripples that are smaller than a pixel would only flicker, so each size fades into a larger one as
// `distance` grows. This returns a walk for each of the two sizes that show at that distance.
pub fn walks(from: Vector, step: Vector, distance: F64, seconds: F64) -> (Walk, Walk) {
  level = distance.log2() / 1.5
  share = level - level.floor()
  walk_at = (level.floor() * 1.5).exp2()
  (
    Walk(from / walk_at, step / walk_at, seconds, (1.0 - share).sqrt()),
    Walk(from / (walk_at * (1.5).exp2()), step / (walk_at * (1.5).exp2()), seconds, share.sqrt()),
  )
}

fn Walk.new(from: Vector, step: Vector, seconds: F64, weight: F64) -> Walk {
  Walk {
    x: share_of_tile(from.x),
    y: share_of_tile(from.y + 0.035 * seconds),
    step_x: share_of_tile(step.x),
    step_y: share_of_tile(step.y),
    weight,
  }
}

fn share_of_tile(tiles: F64) -> u32 { u32.wrap((tiles * 4294967296.0).to_int_clamped()) }

pub fn Ripples.slope_at(self, walk: Walk, steps: u32) -> Vector {
  x = (walk.x +% walk.step_x *% steps) >> 24
  y = (walk.y +% walk.step_y *% steps) >> 24
  @slopes[Int(y) * tile_size + Int(x)] * walk.weight
}
