import ./boat { Boat }
import ./helpers { still }
import ./lake { Lake }
import ./patch { Patch }
import ./pilots { finished, push_toward }
import ./run { Run }
import ./surface { Surface }
import ./tilt { Tilt }
import ./water { Water }

fn passages(course: Course) -> List<Passage> { course.decisions.map(decision => decision.passage) }

test "a stone passes at exactly 3 m, misses at 3.01 m, and can't come back for another try" {
  (x, passage) = each((13.0, Passage.passed), (7.0, :passed), (13.01, :missed), (6.99, :missed))
  var course = Course([Gate { middle: Vector { x: 10.0, y: 84.0 } }])
  course.reach(Vector { x: 10.0, y: 83.999 }, 1, true)
  expect course.decisions.is_empty()
  course.reach(Vector { x, y: 84.0 }, 2, false)
  for index, y in [85.0, 84.0, 83.0, 84.0, 85.0] {
    course.reach(Vector { x: 10.0, y }, 3 + index, true)
  }

  expect course.decisions == [Decision { passage, millis: 2, place: Vector { x, y: 84.0 } }]
}

test "a face slopes 5 degrees or more in any direction, and has no chop" {
  uphill = each(Vector { y: 1.0 }, Vector { y: -1.0 }, Vector { x: 1.0 }, Vector { x: -1.0 })
  (degrees, chop, is_face) = each(
    (6.0, 0.0, true),
    (5.0, 0.0, true),
    (4.99, 0.0, false),
    (4.0, 0.0, false),
    (6.0, 1.0, false),
    (6.0, 0.01, false),
  )
  expect Surface { slope: uphill * degrees.to_radians().tan(), chop }.is_face() == is_face
}

// A run with a gate on its second hop, which begins on a swell that slopes sideways by `degrees`.
fn through_gate_from(degrees: F64, others: [Patch]) -> Run {
  for step in 0..550 {
    middle = Vector { x: F64(step) / 100.0, y: 10.8 }
    swell = Patch { middle, radius: 30.0, waves: :swell(Vector { x: 1.0 }) }
    var run = Run(Water { ..still, patches: [swell] + others }, gates: [
      Gate { middle: Vector { y: 13.0 } },
    ])
    coming = run.forecast() else panic("the first hop ends on the water")
    if not coming.arrival.surface.slope.length().atan().to_degrees().is_near(degrees, 0.1) {
      continue
    }

    while run.course.decisions.is_empty() { run.tick(Tilt {}) }
    expect run.touches.size == 1
    return run
  }

  panic("some part of the swell has that slope")
}

test "a hop from a swell at 6 degrees carves a gate, and one from 4 degrees or from chop passes it" {
  sideways = through_gate_from(6.0, [])
  expect passages(sideways.course) == [:carved]
    and sideways.touches[0].arrival.water_tilt().nose == 0.0
  expect passages(through_gate_from(4.0, []).course) == [:passed]

  chop = Patch { middle: Vector { y: 6.2 }, radius: 5.0, waves: :chop }
  expect passages(through_gate_from(6.0, [chop]).course) == [:passed]
}

test "a hop from still water that lands on a face just as it reaches a gate only passes it" {
  swell = Patch { middle: Vector { y: 18.5 }, radius: 6.0, waves: :swell(Vector { x: 1.0 }) }
  water = Water { ..still, patches: [swell] }
  [first, second, ..] = finished(Run(water)).touches.map(it => it.arrival) else panic("it skips")
  expect first.surface.is_still() and second.surface.is_face()

  // The face does carve a gate that's a millimeter further on.
  gates = [0.0, 0.001].map(y => Gate { middle: second.place + Vector { y } })
  run = finished(Run(water, gates: gates))
  expect passages(run.course) == [:passed, :carved]
  expect run.course.decisions.map(it => it.millis) == [second.millis, second.millis + 1]
}

test "a stone whose run ends in the millisecond that it reaches a gate has passed" {
  boat = Boat { start: Vector { y: 10.0 }, bow: Vector { x: 1.0 } }
  (water, dive) = (each(still, Water { ..still, boats: [boat] }), Tilt { nose: -1.0 })
  end = finished(Run(water), push: dive).place()
  gates = [0.0, 0.001].map(y => Gate { middle: end + Vector { y } })
  run = finished(Run(water, gates: gates), push: dive)
  expect run.ending is some(:sank(_) | :hit_boat)
  expect run.course.decisions == [Decision { passage: :passed, millis: run.millis, place: end }]
}

test "left alone on Heron Reach, the stone passes one gate and goes to the left of two" {
  run = finished(Run(Lake.heron.water, gates: Lake.heron.gates))
  expect passages(run.course) == [:passed, :missed, :missed] and run.course.passed() == 1
  expect [1, 2].map(i => (Lake.heron.gates[i].middle - run.course.decisions[i].place).x.round())
    == [8.0, 19.0]
  expect run.skips() == 25 and run.meters() == 143 and run.points() == 10
}

test "left alone on Long Water, the stone misses two gates" {
  run = finished(Run(Lake.long.water, gates: Lake.long.gates))
  expect passages(run.course) == [:missed, :missed] and run.meters() == 93 and run.points() == 0
}

// Lays a gate on or off a hands-off run's path for each of `wanted`, and flies the run again.
fn flown_for(water: Water, wanted: [Passage]) -> Run {
  var gates = List<Gate>()
  for touch in finished(Run(water)).touches {
    passage = wanted.get(gates.size) else break
    if touch.arrival.surface.is_face() != (passage == :carved) { continue }

    aside = if passage == :missed { 4.0 } else { 0.0 }
    gates.push(Gate { middle: touch.arrival.place + Vector { x: aside, y: 0.1 } })
  }

  run = finished(Run(water, gates: gates))
  expect passages(run.course) == wanted
  run
}

const swells: List<Patch> = [18.5, 46.0].map(y => {
  Patch { middle: Vector { y }, radius: 7.0, waves: :swell(Vector { y: 1.0 }) }
})

test "passed, carved, missed, passed, carved and a crossing earn 150 points" {
  run = flown_for(Water { width: 70.0, patches: swells }, [
    :passed, :carved, :missed, :passed, :carved,
  ])
  expect run.course.earnings() == [10, 40, 0, 10, 40] and run.course.passed() == 4
  expect run.ending == :crossed and run.points() == 150
}

test "passed, passed and carved earn 90 points, which hitting a boat doesn't take away" {
  boat = Boat { start: Vector { x: -6.0, y: 60.0 }, bow: Vector { x: 1.0 } }
  run = flown_for(Water { ..still, boats: [boat], patches: swells }, [:passed, :passed, :carved])
  expect run.ending == :hit_boat and run.points() == 90
}

type Nose = Int where 5 <= it <= 40
type Edge = Int where -20 <= it <= 20

test "a stone flies just as it would with no gates" (lake: Lake, nose: Nose, edge: Edge) {
  var run = Run(lake.water, gates: lake.gates), free = Run(lake.water)
  while run.ending is none {
    push = push_toward(run, Tilt { nose: F64(nose), edge: F64(edge) })
    run.tick(push)
    free.tick(push)
    expect (run.hop, run.stone, run.ending) == (free.hop, free.stone, free.ending)
  }

  expect run.touches == free.touches
}
