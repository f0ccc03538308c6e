import ./boat { wake_radius }
import ./helpers { expect_boats_afloat }
import ./hop { to_seconds }
import ./pilots { Pilot, finished_at_tilt, fly }
import ./run { Run }
import ./tilt { Tilt }
import ./verdict { judge }

test "every lake can be crossed by steering for its wakes" {
  lake = each(Lake.heron, Lake.ferry, Lake.long)
  expect [30, 50, 110].any(millis => {
    fly(lake, :hunting, reaction_millis: millis).ending == :crossed
  })
}

test "a stone that goes straight makes a fair start, but never gets across" {
  lake = each(Lake.heron, Lake.ferry, Lake.long)
  run = fly(lake, each(Pilot.idle, Pilot.level))
  expect run.skips() >= 10 and run.ending != :crossed
}

test "every boat is wholly on the water late in a long run" {
  for lake in Lake.all {
    for seconds in [155.0, 400.0, 3600.0] { expect_boats_afloat(lake.water, seconds) }
  }
}

test "no boat is ever on land, however long a run lasts" (lake: Lake, millis: u32) {
  expect_boats_afloat(lake.water, to_seconds(millis))
}

test "for a run's first 120 s, every boat sails straight on at 1.3 m/s" (lake: Lake, share: u8) {
  for seconds in [120.0 * F64(share) / 255.0, 120.0] {
    for boat in lake.water.boats {
      expect boat.place(seconds) == boat.start + boat.bow * (1.3 * seconds)
    }
  }
}

// A run has no time limit, but by then the boats have stopped.
const seconds_to_check = 140

test "the water along both shores is still, both while the boats sail and once they stop" {
  water = each(Lake.heron, Lake.ferry, Lake.long).water
  for seconds in 0..=seconds_to_check {
    expect_boats_afloat(water, F64(seconds))
    for x in -260..260 {
      for y in [0.0, water.width] {
        expect water.surface_at(Vector { x: F64(x), y }, F64(seconds)).is_still()
      }
    }
  }
}

// How steeply the water's height rises through a place, in degrees. This doesn't use its slope.
fn measured_rise(water: Water, place: Vector, seconds: F64, heading: F64) -> F64 {
  step = Vector.toward(heading) * 0.001
  rise =
    water.surface_at(place + step, seconds).height - water.surface_at(place - step, seconds).height
  (rise / 0.002).atan().to_degrees()
}

// Holds a tilt for a whole run, and judges each touch again by the water's heights alone.
fn expect_judged_by_true_shape(water: Water, wanted: Tilt) {
  for touch in finished_at_tilt(Run(water), wanted).touches {
    arrival = touch.arrival
    (seconds, heading) = (to_seconds(arrival.millis), arrival.motion.heading)
    water_tilt = Tilt {
      nose: measured_rise(water, arrival.place, seconds, heading),
      edge: measured_rise(water, arrival.place, seconds, heading - 90.0),
    }

    expect touch.is_skip() == (judge(arrival.motion.speed, arrival.tilt - water_tilt) == :skip)
  }
}

test "a stone isn't sunk by an angle that the water doesn't have" {
  expect_judged_by_true_shape(Lake.ferry.water, Tilt { nose: 34.0, edge: 2.0 })
}

test "a stone isn't saved by an angle that the water doesn't have" {
  expect_judged_by_true_shape(Lake.long.water, Tilt { nose: 2.0, edge: 8.0 })
}

test "the water's tilt is that of its true shape, at any heading" {
  water = each(Lake.heron, Lake.ferry, Lake.long).water
  for step in 0..20_000 {
    // These strides scatter the spots over the lake, those seconds and the compass.
    place = Vector { x: F64(step * 37 % 1201) / 10.0 - 60.0, y: water.width * F64(step) / 20_000.0 }
    (seconds, heading) = (F64(step * 53 % (10 * seconds_to_check)) / 10.0, F64(step * 71 % 360))
    tilt = water.surface_at(place, seconds).tilt(heading)
    expect tilt.nose.is_near(measured_rise(water, place, seconds, heading), 0.01)
    expect tilt.edge.is_near(measured_rise(water, place, seconds, heading - 90.0), 0.01)
  }
}

test "every touch of a run is judged at the stone's own speed, on the water's surface" {
  water = each(Lake.heron, Lake.ferry, Lake.long).water
  var run = Run(water)
  while run.ending is none {
    (arc, touches) = (copy run.hop.arc, run.touches.size)
    run.tick(Pilot.hunting.push(run))
    if run.touches.size == touches { continue }

    // The speed is measured from how the stone moves. It may be a millisecond's fall past the spot.
    (arrival, now) = (run.touches[touches].arrival, run.millis)
    level = (arc.place_at(now + 1) - arc.place_at(now - 1)).length() / 0.002
    rising = (arc.height_at(now + 1) - arc.height_at(now - 1)) / 0.002
    expect arrival.motion.speed.is_near((level * level + rising * rising).sqrt(), 0.02)
    expect 0.0 <= arrival.surface.height - arc.height_at(now) < 0.01
  }
}

test "away from the boats and the patches, every lake is still" (
  lake: Lake,
  x: i8,
  y: u8,
  seconds: u8,
) {
  (water, time) = (lake.water, F64(seconds_to_check) * F64(seconds) / 255.0)
  place = Vector { x: F64(x) / 2.0, y: water.width * F64(y) / 255.0 }
  surface = water.surface_at(place, time)
  if water.boats.all(boat => (place - boat.wake_middle(time)).length() >= wake_radius) {
    expect surface.wake == 0.0
    is_in_patch = water.patches.any(patch => (place - patch.middle).length() <= patch.radius)
    expect is_in_patch or surface.is_still()
  }
}

test "hands off, no touch bites, and each lake's run has its own meters and skips" {
  (lake, meters, skips) = each((Lake.heron, 143, 25), (Lake.ferry, 100, 19), (Lake.long, 93, 14))
  run = fly(lake, :idle)
  expect not run.touches.any(touch => touch.is_bite())
  expect run.meters() == meters and run.skips() == skips
}
