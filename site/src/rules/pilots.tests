// Stand-ins for players. Like a person at a keyboard, each can only hold a key or let it go, and
// changes its mind only now and then.
import ./hop { to_seconds }
import ./lake { Lake }
import ./run { Run }
import ./tilt { Tilt }
import ./vector { Vector }

// `level` keeps a good angle to the water and goes straight. `hunting` also steers for the wakes,
// and `racing` for the gates. `straying` turns right, and follows the near shore on bites.
pub type Pilot = idle | level | hunting | racing | straying

pub fn fly(lake: Lake, pilot: Pilot, reaction_millis: Int = 70) -> Run {
  var run = Run(lake.water, gates: lake.gates)
  while run.ending is none {
    push = pilot.push(run)
    for _ in 0..reaction_millis { run.tick(push) }
  }

  run
}

// Flies a run to its end with one push held, which is none unless it's given.
pub fn finished(take run: Run, push: Tilt = Tilt {}) -> Run {
  while run.ending is none { run.tick(push) }
  run
}

// Flies a run to its end with a steady hand, which keeps the stone as near a tilt as it can.
pub fn finished_at_tilt(take run: Run, wanted: Tilt) -> Run {
  while run.ending is none { run.tick(push_toward(run, wanted)) }
  run
}

// The push that brings the stone toward a tilt, as a steady hand on the joystick would.
pub fn push_toward(run: Run, wanted: Tilt) -> Tilt {
  error = (wanted - run.stone.tilt) / 8.0
  Tilt { nose: error.nose.clamp(-1.0, 1.0), edge: error.edge.clamp(-1.0, 1.0) }
}

pub fn Pilot.push(self, run: Run) -> Tilt {
  coming = run.forecast() else return Tilt {}
  course = match self {
    :idle => return Tilt {}
    :level => 0.0
    :hunting => course_to_next_wake(run, coming.arrival.place)
    :racing => run.course.next_gate()
        .map(gate => (gate.middle + Vector { y: 6.0 } - coming.arrival.place).heading())
      else 0.0
    :straying => Vector { x: 60.0, y: 6.0 - coming.arrival.place.y }.heading()
  }

  turn = course - run.heading()
  edge = if self == :straying { 11.5 * turn.sign() } else { turn.clamp(-16.0, 16.0) }
  wanted = Tilt { nose: 21.0, edge }
  error = wanted - coming.arrival.angle_to_water() - run.stone.tipping * 0.12
  Tilt { nose: key_for(error.nose), edge: key_for(error.edge) }
}

fn key_for(error: F64) -> F64 {
  if error.abs() < 3.0 { 0.0 } else { error.sign() }
}

fn course_to_next_wake(run: Run, from: Vector) -> F64 {
  wakes = run.water.boats.map(boat => boat.wake_middle(to_seconds(run.millis)))
  next = wakes.first_where(wake => wake.y > from.y + 10.0) else return 0.0
  (next - from).heading()
}
