import random
import ./boat { Boat }
import ./helpers { still }
import ./lake { Lake }
import ./patch { Patch }
import ./touch { Share, Touch }

// This rises at 5 m/s and goes forward at 8.66, so it's back down after 1.021 s and 8.84 m.
fn lob(y: F64, heading: F64 = 0.0) -> Arc {
  motion = Motion { speed: 10.0, heading, climb: 30.0, spin: 1.0 }
  Arc { start: 2000, from: Vector { y }, height: 0.0, motion }
}

test "a hop over still water comes down as fast as it went up" {
  hop = Hop(lob(10.0), still)
  arrival = hop.arrival(still, Tilt {})
  expect hop.end == 3021 and hop.obstacle == :water
  expect arrival.place.y.is_near(18.84, 0.01)
  expect arrival.motion.speed == 10.0 and arrival.motion.climb.is_near(-30.0, 0.1)
}

test "a stone lands with the spin that it left with, however little" (spin: Share) {
  arc = Arc { ..lob(10.0), motion: Motion { ..lob(10.0).motion, spin } }
  expect Hop(arc, still).arrival(still, Tilt {}).motion.spin == spin
}

test "a hop ends early, and slower, on a crest" {
  // The swell has carried its highest crest 3 m toward the stone by the time that they meet.
  swell = Patch { middle: Vector { y: 21.6 }, radius: 20.0, waves: :swell(Vector { y: -1.0 }) }
  water = Water { ..still, patches: [swell] }
  arrival = Hop(lob(10.0), water).arrival(water, Tilt {})
  expect arrival.millis == 2990 and arrival.surface.height.is_near(0.15, 0.001)
  expect arrival.motion.speed.is_near(9.852, 0.001)
}

test "a hop may end on either shore" {
  water = Water { width: 100.0 }
  expect Hop(lob(92.0), water).obstacle == :far_shore
  expect Hop(lob(91.0), water).obstacle == :water
  expect Hop(lob(5.0, heading: 180.0), water).obstacle == :near_shore
}

test "a hop clears a boat at its top, and hits one near its end" {
  (y, obstacle) = each((14.4, Obstacle.water), (18.5, Obstacle.boat))
  boat = Boat { start: Vector { x: -3.5, y }, bow: Vector { x: 1.0 } }
  expect Hop(lob(10.0), Water { ..still, boats: [boat] }).obstacle == obstacle
}

test "a hop can end in its first milliseconds" {
  // The stone covers 8.66 mm each millisecond, and meets the boat's sloping side after 29.6 cm.
  boat = Boat { start: Vector { x: -2.6, y: 11.05 }, bow: Vector { x: 1.0 } }
  hop = Hop(lob(10.0), Water { ..still, boats: [boat] })
  expect hop.obstacle == :boat and hop.end == 2035
}

test "a stone that skips low in front of a wave rides up it, by only a few degrees" {
  water = each(Lake.heron, Lake.ferry, Lake.long).water
  var rng = random.new(1), ridden = 0
  for _ in 0..10_000 {
    place = Vector { x: 80.0 * rng.float() - 40.0, y: water.width * rng.float() }
    millis = (80.0 * place.y).to_int_clamped() + rng.below(6000)
    surface = water.surface_at(place, to_seconds(millis))
    if surface.is_still() { continue }

    heading = 360.0 * rng.float()
    motion = Motion { speed: 4.0 + 15.0 * rng.float(), heading, climb: -10.0, spin: 0.8 }
    tilt = surface.tilt(heading) + Tilt { nose: 10.0 * rng.float() }
    arrival = Arrival { millis, place, surface, motion, tilt }
    :skipped(leaving) = Touch(arrival).outcome else continue
    climb = Hop.after(arrival, leaving, water).arc.motion.climb
    if climb == leaving.climb { continue }

    ridden += 1
    lower = Hop(Arc.after(arrival, Motion { ..leaving, climb: climb - 0.1 }), water)
    expect 0.0 < climb - leaving.climb < 10.0 and lower.end < millis + 60
  }

  expect ridden > 10
}
