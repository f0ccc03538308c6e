import ./boat { Boat }
import ./helpers { still }
import ./lake { Lake }
import ./patch { Patch }
import ./pilots { finished, fly, push_toward }

const rough = Water {
  width: 150.0,
  boats: [
    Boat { start: Vector { x: 14.0, y: 30.0 }, bow: Vector.toward(90.0) },
    Boat { start: Vector { x: -6.0, y: 95.0 }, bow: Vector.toward(-30.0) },
  ],
  patches: [
    Patch { middle: Vector { y: 55.0 }, radius: 25.0, waves: :swell(Vector.toward(140.0)) },
    Patch { middle: Vector { x: 8.0, y: 75.0 }, radius: 14.0, waves: :chop },
  ],
}

test "the first touch comes where the throw's arc ends" {
  // The throw rises at 2.35 m/s from 0.9 m, so it's down after 0.731 s, at 14.82 m/s forward.
  var run = Run(still)
  for _ in 0..730 { run.tick(Tilt {}) }
  expect run.skips() == 0
  run.tick(Tilt {})
  expect run.skips() == 1 and run.meters() == 10
  expect run.touches[0].arrival.place.y.is_near(10.83, 0.01)
}

test "a sinking leaves rings, but isn't a skip" {
  run = finished(Run(still), push: Tilt { nose: -1.0 })
  expect run.ending == :sank(:nose_first)
  expect run.touches.size == 1 and run.skips() == 0
}

test "landing on the far shore isn't a skip either" {
  run = finished(Run(Water { width: 12.0 }))
  expect run.ending == :crossed and run.skips() == 1 and run.meters() == 12
}

test "a stone that hits a boat stops there, and hasn't crossed" {
  // The throw is down to the deck's height by 7.1 m, and this boat's near side is at 9.15 m.
  boat = Boat { start: Vector { y: 10.0 }, bow: Vector { x: 1.0 } }
  run = finished(Run(Water { ..still, boats: [boat] }))
  expect run.ending == :hit_boat and run.touches.is_empty() and run.meters() == 9
}

test "a stone that passes wide of a boat's bow flies on" {
  // At 11,311 ms it's level with the point of the second boat's bow, and 85 cm to one side.
  arc = Arc {
    start: 11_067,
    from: Vector { x: 45.5805, y: 122.7308 },
    height: 0.0,
    motion: Motion { speed: 8.0989, heading: 54.206, climb: 12.3075, spin: 0.5462 },
  }

  water = Lake.heron.water
  var run = Run { ..Run(water), millis: arc.start, hop: Hop(arc, water) }
  while run.ending is none and run.millis < 11_311 { run.tick(Tilt {}) }
  boat = run.water.boats[1]
  offset = run.place() - (boat.place(11.311) + boat.bow * 2.3)
  expect offset.length().is_near(0.85, 0.02) and run.ending is none
}

test "a stone doesn't fly through a boat's cabin" {
  // The throw is between 0.95 and 1.12 m up as it crosses this boat, whose roof is at 1.12 m.
  boat = Boat { start: Vector { x: -0.5, y: 5.9 }, bow: Vector { x: 1.0 } }
  expect finished(Run(Water { ..still, boats: [boat] })).ending == :hit_boat
}

test "a stone that comes back to its own shore has gone no distance" {
  // Thrown homeward from 12 m out, it skips once, 1.2 m from the beach.
  homeward = Arc {
    ..throw,
    from: Vector { y: 12.0 },
    motion: Motion { ..throw.motion, heading: 180.0 },
  }

  run = finished(Run { ..Run(still), hop: Hop(homeward, still) })
  expect run.ending == :came_back and run.skips() == 1 and run.meters() == 0
}

test "a stone that comes down on a headland stops there, with no skip and no points" {
  // On Long Water, 300 m to the right, the land reaches 19.4 m from each shore's line.
  (lake, x, y, meters) =
    each((Lake.long, 300.0, 18.5, 18), (Lake.long, 300.0, 410.5, 410), (Lake.heron, -300.0, 7.5, 7))
  run = landed_at(lake.water, x, y)
  expect run.touches.is_empty() and run.ending == :ran_aground
  expect run.meters() == meters and run.skips() == 0 and run.points() == 0
}

test "a stone skips on the water just off a headland, or just short of where one begins" {
  expect landed_at(Lake.long.water, 300.0, 21.0).skips() == 1
    and landed_at(Lake.heron.water, -300.0, 9.5).skips() == 1
  for lake in Lake.all { expect landed_at(lake.water, 199.0, 1.0).skips() == 1 }
}

test "on or beyond a shore's line, a headland makes no difference to the ending" {
  (crossed, returned) =
    (landed_at(Lake.long.water, 300.0, 420.001), landed_at(Lake.long.water, 300.0, -0.001))
  expect crossed.ending == :crossed and crossed.meters() == 420 and crossed.points() == 50
  expect returned.ending == :came_back and returned.meters() == 0
}

test "a stone that sinks just short of the far shore hasn't crossed" {
  run = finished(Run(Water { width: 11.0 }), push: Tilt { nose: -1.0 })
  expect run.ending == :sank(:nose_first) and run.meters() == 10
}

test "the forecast is what happens" {
  var run = Run(rough)
  while run.millis < run.hop.end - 1 { run.tick(Tilt { edge: 0.3 }) }
  forecast = run.forecast() else panic("the first hop ends on the water")
  run.tick(Tilt { edge: 0.3 })
  expect run.touches[0].arrival.place == forecast.arrival.place
  expect run.touches[0].arrival.tilt.edge.is_near(forecast.arrival.tilt.edge, 0.1)
}

type Lean = Int where -2 <= it <= 2

// Holds each of `leans` for 150 ms in turn, on top of a correction that keeps the stone going.
fn push_for(run: Run, leans: [(Lean, Lean)]) -> Tilt {
  (nose, edge) = leans.get(run.millis / 150 % max(leans.size, 1)) else (0, 0)
  push_toward(run, Tilt { nose: 22.0 + 9.0 * F64(nose), edge: 14.0 * F64(edge) })
}

// This measures the stone's speed from outside, by how it moves over one millisecond.
fn measured_energy(run: Run) -> F64 {
  arc = run.hop.arc
  level = (arc.place_at(run.millis + 1) - arc.place_at(run.millis - 1)) / 0.002
  rising = (arc.height_at(run.millis + 1) - arc.height_at(run.millis - 1)) / 0.002
  0.5 * (level.dot(level) + rising * rising) + 9.8 * run.height()
}

test "over still water, no steering raises the stone's energy or spin" (leans: List<(Lean, Lean)>) {
  var run = Run(still)
  while run.ending is none {
    (energy_before, spin_before) = (measured_energy(run), run.spin())
    run.tick(push_for(run, leans))
    expect measured_energy(run) <= energy_before + 1e-6 and run.spin() <= spin_before
  }
}

test "spin keeps falling to the very end of a long run" {
  run = fly(each(Lake.heron, Lake.ferry, Lake.long), :hunting, reaction_millis: 110)
  spins = run.touches.map(touch => touch.arrival.motion.spin)
  for i in 1..spins.size { expect spins[i] < spins[i - 1] }
  expect spins[0] == 1.0 and run.spin() < 0.43
}

test "there's one touch for each time that the stone comes down" (leans: List<(Lean, Lean)>) {
  var run = Run(rough), landings = 0, was_clear = true
  while run.ending is none {
    arc = copy run.hop.arc
    run.tick(push_for(run, leans))
    place = arc.place_at(run.millis)
    is_clear = arc.height_at(run.millis) > rough.surface_at(place, to_seconds(run.millis)).height
    if was_clear and not is_clear and 0.0 < place.y < rough.width { landings += 1 }
    was_clear = is_clear
  }

  expect run.touches.size == landings
}

// Watches a run from outside. In the very millisecond that the stone is first in the water or in a
// boat, it has to touch or stop, and it may do neither at any other time.
fn expect_judged_on_the_spot(water: Water, wanted: Tilt) -> Run {
  var run = Run(water)
  while run.ending is none {
    (arc, touches) = (copy run.hop.arc, run.touches.size)
    run.tick(push_toward(run, wanted))
    (place, height, seconds) =
      (arc.place_at(run.millis), arc.height_at(run.millis), to_seconds(run.millis))
    is_in_boat = water.boats.any(boat => boat.is_hit(place, height, seconds))
    is_down = height <= water.surface_at(place, seconds).height
    expect (is_in_boat or is_down) == (run.touches.size > touches or run.ending is not none)
  }

  run
}

test "a low skip in front of a wave isn't judged past the spot where it meets the water" {
  water = Lake.heron.water
  run = expect_judged_on_the_spot(water, Tilt { nose: 5.0, edge: -11.0 })
  expect run.touches.any(touch => {
    touch.outcome is :skipped(leaving)
      and Hop(Arc.after(touch.arrival, leaving), water).end < touch.arrival.millis + touch_millis
  })
}

test "a stone that skips just short of a boat hits it at once" {
  run = expect_judged_on_the_spot(Lake.ferry.water, Tilt { nose: 7.0, edge: -13.0 })
  expect run.ending == :hit_boat and run.millis < run.hop.arc.start + touch_millis
}

test "low skips are judged on the spot, on every lake" {
  water = each(Lake.heron, Lake.ferry, Lake.long).water
  nose = each(4.0, 6.0, 8.0)
  for edge in -20..=20 {
    _ = expect_judged_on_the_spot(water, Tilt { nose, edge: F64(edge) })
  }
}

test "a touch on a wake counts as a lift only if it adds speed" {
  // Left alone, the stone meets the first lake's wake more than once, but only once on a good face.
  run = finished(Run(Lake.heron.water))
  expect run.touches.count(touch => touch.arrival.surface.wake > 0.0) > 1 and run.lifts() == 1
}

test "a stone that's left alone starts flat, and wobbles more as the run takes its spin" {
  run = finished(Run(Lake.heron.water))
  wobble = run.touches.map(touch => touch.arrival.tilt.edge.abs())
  expect wobble[..4].all(edge => edge < 1.0) and wobble[20..].any(edge => edge > 5.0)
}

test "the stone is steered with the spin that it has left" {
  var run = Run(still)
  while run.skips() < 10 { run.tick(Tilt {}) }
  var expected = copy run.stone
  expected.steer(Tilt { edge: 1.0 }, run.spin(), 0.001)
  run.tick(Tilt { edge: 1.0 })
  expect run.spin() < 0.8 and run.stone == expected
}

test "a skip in chop jolts the stone more than one on still water" {
  chop = Patch { middle: Vector { y: 10.8 }, radius: 8.0, waves: :chop }
  tipping = [still, Water { ..still, patches: [chop] }].map(water => {
    var run = Run(water)
    while run.touches.is_empty() { run.tick(Tilt {}) }
    run.stone.tipping.nose
  })

  expect tipping[1] < tipping[0] - 30.0
}
