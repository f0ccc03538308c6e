import ./easing { ease }

// Far to each side, well beyond the boats, the shores bend into headlands that close the reservoir.
// This is how far each juts out from its straight line at `x`.
pub fn headland(x: F64, width: F64) -> F64 {
  closing = ease((x.abs() - 200.0) / 700.0)
  if closing == 0.0 { return 0.0 }
  0.55 * width * closing + 16.0 * closing.sqrt() * (1.0 + (x / 42.0).sin())
}

expect headland(-200.0, 300.0) == 0.0 and headland(900.0, 300.0) > 150.0
