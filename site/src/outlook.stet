// All that the player is told about a landing: the marker, the word over the dial, and the ring at
// the end of the next hop.
import ./rules/hop { Hop, Obstacle }
import ./rules/run { Run }
import ./rules/tilt { Tilt }
import ./rules/touch { Arrival, Touch }
import ./rules/verdict { best_nose, clumsiness }
import ./rules/water { Water }

// `stop` is any landing that would end the run short of the far shore: a sinking, land or a boat.
pub table Outlook | color: Literal {
  lift            | "#ffcf5c"
  clean           | "#9ff5d8"
  rough           | "#ff9a62"
  stop            | "#ff4d5e"
}

pub data Mark { arrival: Arrival, outlook: Outlook }
pub data Word { text: Text, outlook: Outlook }

// The end of the hop that the stone is on. There's a touch only if that's on the water.
pub data Landing { touch: Touch? = none, marker: Mark? = none, word: Word? = none }

data Notice { outlook: Outlook, has_marker: Bool = false, word: Literal? = none }

// What's shown for a hop that ends off the water. The next hop's ring has this outlook for each,
// but only one has a marker, and only one a word. On the water all three show, and go by the touch.
table notice_for(obstacle: Obstacle) -> Notice? {
  :headland   => Notice { outlook: :stop, has_marker: true }
  :boat       => Notice { outlook: :stop, word: "Boat!" }
  :near_shore => Notice { outlook: :stop }
  :far_shore  => Notice { outlook: :clean }
  :water      => none
}

// The marker and the word suppose that the stone keeps its present tilt.
pub fn landing_of(run: Run) -> Landing {
  claim identical(result.touch, run.forecast())

  // The marker is red just when the stone would sink or run aground.
  claim if run.forecast() is some(touch) {
    result.marker is some(mark)
      and identical(mark.arrival, touch.arrival)
      and (mark.outlook == :stop) == not touch.is_skip()
  }

  claim if run.hop.obstacle == :headland { result.marker is some(mark) and mark.outlook == :stop }
  claim if run.hop.obstacle is :boat | :near_shore | :far_shore { result.marker is none }

  if run.forecast() is some(touch) {
    outlook = outlook_of(touch)
    marker = Mark { arrival: touch.arrival, outlook }
    return Landing { touch, marker, word: Word { text: advice_for(touch), outlook } }
  }

  Notice { outlook, has_marker, word } = notice_for(run.hop.obstacle) else return Landing {}
  arrival = run.hop.arrival(run.water, run.stone.tilt)
  Landing {
    marker: if has_marker { Mark { arrival, outlook } } else { none },
    word: word.map(text => Word { text, outlook }),
  }
}

// There's time to tip the stone before the next hop ends, so its ring supposes the best tilt.
pub fn ring_for(next_hop: Hop, water: Water) -> Mark {
  arrival = next_hop.arrival(water, Tilt {})
  if notice_for(next_hop.obstacle) is some(notice) {
    return Mark { arrival, outlook: notice.outlook }
  }

  best_tilt = arrival.water_tilt() + Tilt { nose: best_nose }
  Mark { arrival, outlook: outlook_of(Touch(Arrival { ..arrival, tilt: best_tilt })) }
}

const clumsiest_clean = 0.2
const choppiest_clean = 0.3

pub fn outlook_of(touch: Touch) -> Outlook {
  // A touch is a stop just when it sinks the stone.
  claim (result == :stop) == not touch.is_skip()

  if not touch.is_skip() { return :stop }
  if touch.is_lift() { return :lift }
  if is_clumsy(touch) or is_choppy(touch) { :rough } else { :clean }
}

fn is_clumsy(touch: Touch) -> Bool { clumsiness(touch.arrival.angle_to_water()) > clumsiest_clean }
fn is_choppy(touch: Touch) -> Bool { touch.arrival.surface.chop > choppiest_clean }

// The one thing that would most improve the touch, or else what it will be like.
fn advice_for(touch: Touch) -> Str {
  // No bite is promised that wouldn't happen, and only a lift's word takes the place of one.
  claim (result == "Bite") == (touch.is_bite() and not touch.is_lift())
  claim if touch.is_bite() and touch.is_lift() { result == "Wake lift" }

  angle = touch.arrival.angle_to_water()
  if is_clumsy(touch) {
    too_high = angle.nose - best_nose
    if too_high.abs() * 1.6 >= angle.edge.abs() {
      return if too_high > 0.0 { "Nose down" } else { "Nose up" }
    }

    return if angle.edge > 0.0 { "Lean left" } else { "Lean right" }
  }

  match outlook_of(touch) {
    :lift => "Wake lift"
    :clean => if touch.is_bite() { "Bite" } else { "Clean" }
    :rough => "Choppy"
    :stop => "Too slow"
  }
}
