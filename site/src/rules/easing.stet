// Goes smoothly from 0 to 1 as `share` does, and stays at each end beyond that.
pub fn ease(share: F64) -> F64 {
  t = share.clamp(0.0, 1.0)
  t * t * (3.0 - 2.0 * t)
}

// How fast `ease` is rising there.
pub fn ease_rate(share: F64) -> F64 {
  t = share.clamp(0.0, 1.0)
  6.0 * t * (1.0 - t)
}

expect [-1.0, 0.0, 0.25, 0.5, 1.0, 2.0].map(ease) == [0.0, 0.0, 0.15625, 0.5, 1.0, 1.0]
