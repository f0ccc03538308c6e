// Explains the gates, the map and the dial.
import widgets/dialog
import ./chart { MapKey }
import ./instruments { Badge, Dial }
import ./rules/surface { Surface }
import ./rules/tilt { Tilt }
import ./rules/touch { Arrival, Motion, Touch }
import ./rules/vector { Vector }

// A clean skip, whose dot leaves the dial's cross and zones in sight.
const sample_touch = Touch(Arrival {
  millis: 0,
  place: Vector {},
  surface: Surface {},
  motion: Motion { speed: 15.0, heading: 0.0, climb: -10.0, spin: 1.0 },
  tilt: Tilt { nose: 30.0, edge: 2.0 },
})

pub view Legend(on.close) {
  // The Escape that closes this shouldn't also end a pause.
  <dialog.Dialog
    aria-label="The gates, the map and the dial"
    on.close={on.close()}
    on.keydown={event.stop_propagation()}
  >
    <button class="small" on.click={on.close()}>"Close"</button>
    <AboutGates/>
    <h3>"The map"</h3>
    <MapKey/>
    <h3>"The dial"</h3>
    <div class="about-dial">
      <Dial coming={sample_touch}/>
      <span>
        "Its dot is the stone's angle to the water at the marker. "
        "Keep it near the cross. Outside the box, the stone sinks."
      </span>
    </div>
    <p>
      "Lean into either small zone, clear of chop, and the skip bites: it wins back up to 0.4 m/s."
    </p>
  </dialog.Dialog>
}

view AboutGates() {
  <h3>"Gates"</h3>
  <ul>
    <li><Badge sign={:next}/>"Steer between the white buoys. The far shore adds 50 points."</li>
    <li><Badge sign={:passed}/>"Gates passed in a row earn 10, 20, 30 and so on."</li>
    <li>
      <Badge sign={:carved}/>
      "Hop through from a wave's face to carve, for double. A diamond marks a face."
    </li>
    <li><Badge sign={:missed}/>"A miss restarts the row."</li>
  </ul>
}
