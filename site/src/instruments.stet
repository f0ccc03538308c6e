// What the player reads while the stone is flying.
import ./controls { full_drag }
import ./outlook { landing_of, outlook_of }
import ./rules/run { Run }
import ./rules/touch { Touch, least_bite_tilt, most_bite_tilt }
import ./rules/verdict { best_nose, steepest_edge, steepest_nose }
import ./signs { Sign, badge_radius, sign_of }

// A gate's outcome is called out for this much of the run's time.
const callout_millis = 1000

pub view Score(run: Run) {
  <div class="score">
    <p id="skips">
      <strong key={run.skips()}>"{run.skips()}"</strong>
      if run.skips() == 1 { " skip" } else { " skips" }
    </p>
    <p id="meters">"{run.meters()} m" <span>" of {run.water.width.to_fixed(0)}"</span></p>
    <p id="points">{run.points().with_noun("point", "points")}</p>
    <div class="badges" role="group" aria-label="Gates">
      for index in 0..run.course.gates.size { <Badge sign={sign_of(run.course, index)}/> }
    </div>
    <div id="callout" role="status"><Callout run={run}/></div>
  </div>
}

pub view Badge(sign: Sign) {
  <svg class="sign {sign.name}" viewBox="-9 -9 18 18" role="img" aria-label={sign.word}>
    <circle r={badge_radius} fill={sign.color}/>
    <path d={sign.glyph}/>
  </svg>
}

view Callout(run: Run) {
  latest = run.course.decisions.last() else return

  if run.millis < latest.millis + callout_millis {
    index = run.course.decisions.size - 1
    sign = sign_of(run.course, index)
    <b style.background-color={sign.color}>
      {sign.word}
      if sign != :missed { " +{run.course.earnings()[index]}" }
    </b>
  }
}

pub view Instruments(run: Run) {
  live landing = landing_of(run)

  <div class="instruments">
    if @landing.word is some(word) {
      <p id="advice" style.color={word.outlook.color}>{word.text}</p>
    }
    if @landing.touch is some(touch) and touch.arrival.surface.is_face() {
      <b id="face" style.background-color={Sign.carved.color}>"On a face"</b>
    }
    <Gauge
      label="Speed"
      reading="{run.speed().to_fixed(1)} m/s"
      share={run.speed() / 20.0}
      is_low={run.speed() < 6.0}
    />
    <Dial coming={@landing.touch}/>
    <Gauge
      label="Spin"
      reading="{(100.0 * run.spin()).to_fixed(0)}%"
      share={run.spin()}
      is_low={run.spin() < 0.43}
    />
  </div>
}

view Gauge(label: Str, reading: Str, share: F64, is_low: Bool) {
  <div class="gauge" class.low={is_low}>
    <span>{label}</span>
    <b>{reading}</b>
    <div><i style.width="{(100.0 * min(share, 1.0)).round()}%"></i></div>
  </div>
}

// The dot is the stone's angle to the water where it will land, and moves the way that the keys
// point. A dot outside the box sinks the stone, and one in either small zone can bite. One unit is
// one degree.
pub view Dial(coming: Touch?) {
  <svg class="dial" viewBox="-50 -55 100 65" role="img" aria-label="Angle to the water">
    <rect
      x={-steepest_edge}
      y={-steepest_nose}
      width={2.0 * steepest_edge}
      height={steepest_nose}
      rx="3"
    />
    <ellipse cx="0" cy={-best_nose} rx="17.9" ry="11.2"/>
    for left in [-most_bite_tilt.edge, least_bite_tilt.edge] key left < 0.0 {
      <rect
        class="bite"
        x={left}
        y={-most_bite_tilt.nose}
        width={most_bite_tilt.edge - least_bite_tilt.edge}
        height={most_bite_tilt.nose - least_bite_tilt.nose}
      />
    }
    <path d="M-4 {-best_nose}h8M0 {-best_nose - 4.0}v8"/>
    if coming is some(touch) {
      angle = touch.arrival.angle_to_water()
      <circle
        cx={angle.edge.clamp(-45.0, 45.0).round_to(1)}
        cy={-angle.nose.clamp(-5.0, 50.0).round_to(1)}
        r="4.5"
        fill={outlook_of(touch).color}
      />
    }
  </svg>
}

pub view Joystick() {
  if controls.stick is some(stick) {
    <div class="joystick" style.left="{stick.x}px" style.top="{stick.y}px">
      <i style.translate="{stick.push.edge * full_drag}px {-stick.push.nose * full_drag}px"></i>
    </div>
  }
}
