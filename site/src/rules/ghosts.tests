import ./course { Gate }
import ./lake { Lake }
import ./pilots { fly, push_toward }
import ./records { Records }
import ./tilt { Tilt }
import ./vector { Vector }

fn reloaded(ghosts: Ghosts) -> Ghosts {
  read_ghosts(json.encode(ghosts)) else panic("it was just saved")
}

fn expect_ghost_to_retrace(lake: Lake, wanted: Tilt) -> Run {
  var run = Run(lake.water, gates: lake.gates)
  var path = List.filled(1, (run.place(), run.height()))
  while run.ending is none {
    run.tick(push_toward(run, wanted))
    path.push((run.place(), run.height()))
  }

  var ghosts = Ghosts()
  ghosts.add(lake.name, run)
  ghosts = reloaded(ghosts)
  ghost = ghosts.on(lake.name) else panic("a first run is the best")
  for millis, spot in path {
    expect ghost.arc_at(millis).map(arc => (arc.place_at(millis), arc.height_at(millis))) == spot
  }

  expect ghost.arc_at(path.size) is none
  run
}

type Nose = Int where 0 <= it <= 45
type Edge = Int where -25 <= it <= 25

test "a ghost that's saved and read back is just where its stone was, every millisecond" (
  lake: Lake,
  nose: Nose,
  edge: Edge,
) {
  _ = expect_ghost_to_retrace(lake, Tilt { nose: F64(nose), edge: F64(edge) })
}

test "a ghost rides up the wave that its stone did" {
  run = expect_ghost_to_retrace(Lake.heron, Tilt { nose: 5.0, edge: -11.0 })
  var ridden = 0
  for index, touch in run.touches {
    if touch.outcome is :skipped(leaving) and leaving != run.trail.arcs[index + 1].motion {
      ridden += 1
    }
  }

  expect ridden > 0
}

test "a ghost gives way to more points, then more meters, then less time, and not to a tie" {
  // These are what the ghost has over the run.
  (points, meters, millis, is_replaced) = each(
    (-10, 1, -1, true),
    (10, -1, 1, false),
    (0, -1, -1, true),
    (0, 1, 1, false),
    (0, 0, 1, true),
    (0, 0, -1, false),
    (0, 0, 0, false),
  )
  run = fly(Lake.heron, :idle)
  held = Ghost {
    points: 10 + points,
    meters: 143 + meters,
    millis: run.millis + millis,
    trail: Run(run.water).trail,
  }

  var ghosts = Ghosts { lakes: Map.of(["heron", "long"], name => (name, held)) }
  ghosts.add("heron", run)
  expect ghosts.on("heron") == (if is_replaced { Ghost(run) } else { held })
    and ghosts.on("long") == held
}

test "a crossing with 60 points sets the record for distance, and leaves a ghost that has 80" {
  crossing = fly(Lake.heron, :hunting, reaction_millis: 100)
  expect crossing.ending == :crossed and crossing.points() == 60
  held = Ghost { ..Ghost(fly(Lake.heron, :idle)), points: 80, meters: 174 }
  var ghosts = Ghosts(), records = Records()
  ghosts.lakes["heron"] = held
  ghosts.add("heron", crossing)
  _ = records.add("heron", crossing)
  expect ghosts.on("heron") == held and records.best_on("heron").meters == 250
  expect Ghost { ..held, meters: 175 }.beats(held)
}

test "a run that's given up makes no ghost and sets no record, whatever its points" {
  var run =
    Run(Lake.heron.water, gates: List.filled_by(5, i => Gate { middle: Vector { y: F64(i + 1) } }))
  for _ in 0..500 { run.tick(Tilt {}) }
  var ghosts = Ghosts(), records = Records()
  ghosts.add("heron", run)
  _ = records.add("heron", run)
  expect run.points() == 150 and ghosts == Ghosts() and records == Records()
}

test "an unreadable ghost is dropped, and another lake's is kept" {
  ghost = Ghost(fly(Lake.long, :idle))
  good = json.encode(ghost)
  bad = each(
    "null",
    "7",
    `{"points":0,"meters":9,"millis":9,"trail":{"arcs":[]}}`,
    good.replace(`"start":0,`, `"start":5,`),
    good.replace(`"start":731,`, `"start":-9,`),
    good.replace(`"speed":15`, `"speed":-15`),
    good.replace(`"heading":0,`, `"heading":1.7e308,`),
    good.replace(`"x":0,`, `"x":1.7e308,`),
    good.replace(`"height":0.9`, `"height":-1.7e308`),
  )
  ghosts =
    read_ghosts(`{"lakes":{"heron":` + bad + `,"long":` + good + "}}") else panic("it's JSON")
  expect ghosts.on("heron") is none and ghosts.on("long") == ghost
}

// This was saved before there were bites. Its one skip had the nose at 19.7° and the edge at 11.3°.
const leaning_ghost = `{"lakes":{"heron":{"points":0,"meters":18,"millis":1274,"trail":{"arcs":[{"start":0,"from":{"x":0,"y":0},"height":0.9,"motion":{"speed":15,"heading":0,"climb":9,"spin":1}},{"start":731,"from":{"x":0,"y":10.830002654625686},"height":0,"motion":{"speed":14.904135606277855,"heading":4.271498260848511,"climb":10.27466333931838,"spin":0.9744013936551104}}]}}}}`

test "an old ghost flies the path that it always did, though its skip would now bite" {
  ghosts = read_ghosts(leaning_ghost) else panic("it's JSON")
  arc = ghosts.on("heron")?.arc_at(1274) else panic("it flies until then")
  expect (arc.place_at(1274) - Vector { x: 0.593118, y: 18.771051 }).length() < 1e-6
}

// Its one skip is on a headland of Long Water, where a stone could once skip.
const inland_ghost = `{"lakes":{"long":{"points":0,"meters":18,"millis":2021,"trail":{"arcs":[{"start":0,"from":{"x":0,"y":0},"height":0.9,"motion":{"speed":15,"heading":0,"climb":9,"spin":1}},{"start":1000,"from":{"x":300,"y":18},"height":0,"motion":{"speed":10,"heading":90,"climb":30,"spin":0.5}}]}}}}`

test "an old ghost keeps its path over land" {
  ghosts = read_ghosts(inland_ghost) else panic("it's JSON")
  place = ghosts.on("long")?.arc_at(2000)?.place_at(2000) else panic("it flies until then")
  expect (place - Vector { x: 308.660254, y: 18.0 }).length() < 1e-6
  expect Lake.long.water.is_land(place)
}
