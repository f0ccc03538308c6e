// A map of the crossing, for planning further ahead than the eye can make out. One unit is a meter.
import ./outlook { Outlook }
import ./rules/boat { Boat, wake_length }
import ./rules/course { Gate }
import ./rules/run { Run }
import ./rules/vector { Vector }
import ./signs { Sign, sign_of }

const half_width = 58.0

// Where the whole lake would be too small to read, the map slides past behind its frame.
pub view Chart(run: Run, seconds: F64, ghost: Vector?, best_meters: Int) {
  length = run.water.width + 16.0

  <div
    class="chart"
    style.aspect-ratio="{2.0 * half_width / length}"
    style.--progress="{(100.0 * (run.place().y + 8.0) / length).round_to(2)}%"
  >
    <WholeLake run={run} seconds={seconds} ghost={ghost} best_meters={best_meters}/>
  </div>
}

view WholeLake(run: Run, seconds: F64, ghost: Vector?, best_meters: Int) {
  width = run.water.width

  <svg
    viewBox="{-half_width} {-width - 8.0} {2.0 * half_width} {width + 16.0}"
    role="img"
    aria-label="Map of the crossing"
  >
    <g transform="scale(1 -1)">
      <path
        class="shore"
        d="M{-half_width} -4H{half_width}M{-half_width} {width + 4.0}H{half_width}"
      />
      if 0.0 < F64(best_meters) < width {
        <path class="record" d="M{-half_width} {best_meters}H{half_width}"/>
      }
      for index, patch in run.water.patches key index {
        <circle
          class={if patch.waves == :chop { "chop" } else { "swell" }}
          cx={patch.middle.x}
          cy={patch.middle.y}
          r={patch.radius}
        />
      }
      for index, boat in run.water.boats key index {
        <polyline
          class="wake"
          stroke={Outlook.lift.color}
          points={points(wake_outline(boat, seconds))}
        />
      }
      for index, gate in run.course.gates key index {
        <GateMark gate={gate} sign={sign_of(run.course, index)}/>
      }
      <polyline
        class="trail"
        points={points([Vector {}] + run.touches.map(touch => touch.arrival.place) + [run.place()])}
      />

      if ghost is some(place) {
        <circle
          class="ghost-stone"
          cx={on_map(place.x).round_to(1)}
          cy={place.y.round_to(1)}
          r="4"
        />
      }

      x = on_map(run.place().x)
      <path
        class="stone"
        d="M0 7L5 -5L0 -2L-5 -5Z"
        transform="translate({x.round_to(1)} {run.place().y.round_to(1)}) rotate({-run.heading().round()})"
      />
    </g>
  </svg>
}

// A stone that strays off the map is held at its edge.
fn on_map(x: F64) -> F64 { x.clamp(6.0 - half_width, half_width - 6.0) }

view GateMark(gate: Gate, sign: Sign) {
  <g class="gate {sign.name}" stroke={sign.color}>
    if sign == :next {
      <circle class="halo" cx={gate.middle.x} cy={gate.middle.y} r="9"/>
    }
    <polyline points={points([gate.left(), gate.right()])}/>
    for index, buoy in [gate.left(), gate.right()] key index {
      <circle class="buoy" cx={buoy.x} cy={buoy.y} r="2.3" fill={sign.color}/>
    }
  </g>
}

// The last few meters of a wake are too faint to be worth steering for.
fn wake_outline(boat: Boat, seconds: F64) -> List<Vector> {
  length = wake_length - 5.0
  end = boat.place(seconds) - boat.bow * length
  spread = boat.bow.turned_right() * (length / (8.0).sqrt())
  [end - spread, boat.place(seconds), end + spread]
}

fn points(places: [Vector]) -> Text {
  places.map(place => "{place.x.to_fixed(1)},{place.y.to_fixed(1)}").join(" ")
}

pub view MapKey() {
  <ul>
    <li>
      <Key><circle class="swell" r="8"/></Key>
      "A swell has smooth faces to ramp, bank and carve from."
    </li>
    <li>
      <Key><path class="wake" stroke={Outlook.lift.color} d="M-7 -5L7 0L-7 5"/></Key>
      "A boat's wake has faces too, and adds speed."
    </li>
    <li><Key><circle class="chop" r="8"/></Key>"Chop drains speed and spin."</li>
    <li><Key><circle class="halo" r="8" stroke="white"/></Key>"A ring marks the next gate."</li>
    <li><Key><path class="stone" d="M0 -7L5 5L0 2L-5 5Z"/></Key>"The arrow is your stone."</li>
    <li><Key><circle class="ghost-stone" r="5"/></Key>"The ghost flies your best run."</li>
    <li><Key><path class="record" d="M-9 0H9"/></Key>"Dashes mark your best distance."</li>
  </ul>
}

view Key(children: view()) {
  <svg class="key" viewBox="-9 -9 18 18" aria-hidden="true">children()</svg>
}
