import ./boat { Boat }
import ./patch { Patch }

// This rises at 5 m/s and goes forward at 8.66, so it's back down after 1.021 s and 8.84 m.
fn lob(y: F64, heading: F64 = 0.0) -> Arc {
  motion = Motion { speed: 10.0, heading, climb: 30.0, spin: 1.0 }
  Arc { start: 2000, from: Vector { y }, height: 0.0, motion }
}

const still = Water { width: 100.0 }

test "a hop over still water comes down as fast as it went up" {
  hop = Hop(lob(10.0), still)
  arrival = hop.arrival(still, Tilt {})
  expect hop.end == 3021 and hop.obstacle == :water
  expect arrival.place.y.is_near(18.84, 0.01)
  expect arrival.motion.speed == 10.0 and arrival.motion.climb.is_near(-30.0, 0.1)
}

test "a hop ends early, and slower, on a crest" {
  // The swell has carried its highest crest 3 m toward the stone by the time that they meet.
  swell = Patch { middle: Vector { y: 21.6 }, radius: 20.0, waves: :swell(Vector { y: -1.0 }) }
  water = Water { ..still, patches: [swell] }
  arrival = Hop(lob(10.0), water).arrival(water, Tilt {})
  expect arrival.millis == 2990 and arrival.surface.height.is_near(0.15, 0.001)
  expect arrival.motion.speed.is_near(9.852, 0.001)
}

test "a hop may end on either shore" {
  expect Hop(lob(92.0), still).obstacle == :far_shore
  expect Hop(lob(91.0), still).obstacle == :water
  expect Hop(lob(5.0, heading: 180.0), still).obstacle == :near_shore
}

test "a hop clears a boat at its top, and hits one near its end" {
  (y, obstacle) = each((14.4, Obstacle.water), (18.5, Obstacle.boat))
  boat = Boat { start: Vector { x: -3.5, y }, bow: Vector { x: 1.0 } }
  expect Hop(lob(10.0), Water { ..still, boats: [boat] }).obstacle == obstacle
}
