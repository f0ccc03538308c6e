// What the coming touch will do, in the terms that the player is shown.
import ./rules/touch { Touch }
import ./rules/verdict { best_nose, clumsiness }

pub table Outlook | color: Literal {
  lift            | "#ffcf5c"
  clean           | "#9ff5d8"
  rough           | "#ff9a62"
  sink            | "#ff4d5e"
}

const clumsiest_clean = 0.2
const choppiest_clean = 0.3

pub fn outlook_of(touch: Touch) -> Outlook {
  // The marker is red just when the stone would sink.
  claim (result == :sink) == not touch.is_skip()

  if not touch.is_skip() { return :sink }
  if touch.is_lift() { return :lift }
  if is_clumsy(touch) or is_choppy(touch) { :rough } else { :clean }
}

fn is_clumsy(touch: Touch) -> Bool { clumsiness(touch.arrival.angle_to_water()) > clumsiest_clean }
fn is_choppy(touch: Touch) -> Bool { touch.arrival.surface.chop > choppiest_clean }

// The one thing that would most improve the touch, or else what it will be like.
pub fn advice_for(touch: Touch) -> Str {
  // No bite is promised that wouldn't happen, and only a lift's word takes the place of one.
  claim (result == "Bite") == (touch.is_bite() and not touch.is_lift())
  claim if touch.is_bite() and touch.is_lift() { result == "Wake lift" }

  angle = touch.arrival.angle_to_water()
  if is_clumsy(touch) {
    too_high = angle.nose - best_nose
    if too_high.abs() * 1.6 >= angle.edge.abs() {
      return if too_high > 0.0 { "Nose down" } else { "Nose up" }
    }

    return if angle.edge > 0.0 { "Lean left" } else { "Lean right" }
  }

  match outlook_of(touch) {
    :lift => "Wake lift"
    :clean => if touch.is_bite() { "Bite" } else { "Clean" }
    :rough => "Choppy"
    :sink => "Too slow"
  }
}
