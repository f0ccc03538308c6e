// Runs that tests set up by hand. They're here because only run.stet's own files can build a Run.

// The throw's own hop, moved so that it comes down at this spot. A stone left alone is well held.
pub fn aimed_at(water: Water, x: F64, y: F64) -> Run {
  arc = Arc { ..throw, from: Vector { x, y: y - 10.83 } }
  Run { ..Run(water), hop: Hop(arc, water), trail: Trail(arc) }
}

// That run, as soon as it has come down.
pub fn landed_at(water: Water, x: F64, y: F64) -> Run {
  var run = aimed_at(water, x, y)
  while run.ending is none and run.touches.is_empty() { run.tick(Tilt {}) }
  run
}

// A run that comes back to its own shore just after this moment.
pub fn ended_at(water: Water, millis: Int) -> Run {
  hop = Hop(Arc { ..throw, start: millis, from: Vector { y: -1.0 }, height: -1.0 }, water)
  Run { ..Run(water), millis: hop.end, hop, ending: :came_back }
}
