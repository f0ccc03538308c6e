import ./patch { Waves }

const eastbound = Boat { start: Vector { y: 50.0 }, bow: Vector { x: 1.0 } }
const choppy = Patch { middle: Vector { y: 100.0 }, radius: 10.0, waves: :chop }

const rolling = Patch {
  middle: Vector { y: 130.0 },
  radius: 14.0,
  waves: :swell(Vector.toward(200.0)),
}

const water = Water { width: 200.0, boats: [eastbound], patches: [choppy, rolling] }

fn at(x: F64, y: F64, seconds: F64 = 0.0) -> Surface { water.surface_at(Vector { x, y }, seconds) }

test "the water is still except behind a boat or in a patch" {
  expect at(0.0, 10.0).is_still() and at(5.0, 50.0).is_still() and at(10.1, 100.0).is_still()
  expect at(0.0, 100.0).chop == 1.0 and at(0.0, 100.0).wake == 0.0
  expect at(0.0, 130.0) == Surface { height: 0.15 }
}

test "a wake has a crest along each arm of its V, and follows its boat" {
  // At Kelvin's angle, an arm is 7.07 m to the side by 20 m behind the boat.
  y = each(57.07, 42.93)
  expect at(-20.0, y).height.is_near(0.17, 0.001) and at(-20.0, y).wake.is_near(1.0, 0.001)
  expect at(-20.0 + 13.0, y, seconds: 10.0).height.is_near(0.17, 0.001)
  expect at(-40.0, y).is_still()
}

test "after 120 s a boat slows steadily, and stops 5.2 m further on with its wake behind it" {
  places = [119.0, 120.0, 122.0, 124.0, 126.0, 128.0, 3600.0].map(it => eastbound.place(it).x)
  expect places.map(x => x.round_to(3)) == [154.7, 156.0, 158.275, 159.9, 160.875, 161.2, 161.2]
  expect at(161.2 - 20.0, 57.07, seconds: 3600.0).height.is_near(0.17, 0.001)
}

test "no wake reaches outside its circle" (x: i8, y: i8) {
  place = Vector { x: F64(x) / 3.0, y: 50.0 + F64(y) / 5.0 }
  is_inside = (place - eastbound.wake_middle(2.0)).length() < wake_radius
  expect is_inside or eastbound.wake_at(place, 2.0).is_still()
}

fn expect_slope_of_heights(lake: Water, place: Vector, seconds: F64) {
  rises = [Vector { x: 1e-5 }, Vector { y: 1e-5 }].map(step => {
    lake.surface_at(place + step, seconds).height - lake.surface_at(place - step, seconds).height
  })

  measured = Vector { x: rises[0], y: rises[1] } / 2e-5
  expect (measured - lake.surface_at(place, seconds).slope).length() < 0.0001
}

test "the slope that the stone feels is the slope of the heights that are drawn" {
  x = F64(each(-18..8)) * 2.0
  for step in 300..1500 {
    expect_slope_of_heights(water, Vector { x, y: F64(step) / 10.0 }, 0.0)
  }
}

type Radius = Int where 5 <= it <= 30

test "the slope is the slope of the heights, however wakes and patches lie across each other" (
  bow: i16,
  swell: i16,
  radius: Radius,
  heading: i16,
  millis: u16,
) {
  seconds = F64(millis) / 1000.0
  boat = Boat { start: Vector {}, bow: Vector.toward(F64(bow)) }
  middle = boat.wake_middle(seconds)
  patches = [Waves.chop, Waves.swell(Vector.toward(F64(swell)))].map(waves => {
    Patch { middle, radius: F64(radius), waves }
  })

  for step in -100..100 {
    place = middle + Vector.toward(F64(heading)) * (0.3 * F64(step))
    expect_slope_of_heights(Water { ..water, boats: [boat], patches }, place, seconds)
  }
}

test "a boat is hit only where its hull is" {
  expect eastbound.is_hit(Vector { x: 1.0, y: 50.5 }, 0.3, 0.0)
  expect eastbound.is_hit(Vector { x: 2.0, y: 50.0 }, 0.3, 0.0)
  expect eastbound.is_hit(Vector { x: 1.0, y: 50.0 }, -0.1, 0.0)
  expect not eastbound.is_hit(Vector { x: 1.0, y: 50.5 }, 0.6, 0.0)
  expect not eastbound.is_hit(Vector { x: 0.5, y: 52.0 }, 0.3, 0.0)
  for (x, y) in [(2.4, 50.0), (-2.4, 50.0), (0.0, 50.9), (0.0, 49.1), (2.0, 50.5)] {
    expect not eastbound.is_hit(Vector { x, y }, 0.3, 0.0)
  }

  expect not eastbound.is_hit(Vector { x: 1.0, y: 50.5 }, 0.3, 10.0)
}

test "the water along a line is the same there as the whole" (y: u8, heading: u8) {
  (from, direction) = (Vector { x: -10.0, y: F64(y) * 0.6 }, Vector.toward(F64(heading)))
  nearby = water.along(from, from + direction * 3.0, 2.0)
  for step in -40..40 {
    place = from + direction * F64(step)
    expect nearby.surface_at(place, 2.0) == water.surface_at(place, 2.0)
  }
}

test "the water along a line keeps a patch that the line only just touches" {
  (from, direction) = (Vector { x: -10.0, y: 108.0 }, Vector.toward(180.0))
  place = from + direction * 8.0
  expect water.along(from, from + direction * 3.0, 2.0).surface_at(place, 2.0)
    == water.surface_at(place, 2.0)
}
