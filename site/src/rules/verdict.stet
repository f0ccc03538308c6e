// Whether a touch is a skip or a sinking. Nothing here knows more than the stone's speed and its
// angle to the water, so nothing else can decide it.
import ./tilt { Tilt }

// Real stones skip best with the nose about 20 degrees above the water.
pub const best_nose = 20.0
pub const steepest_nose = 45.0
pub const steepest_edge = 40.0

// Speeds are in meters a second.
const slowest_skip = 4.0
const speed_for_worst_angle = 4.0

pub type Fault = nose_first | too_steep | edge_first | too_slow
pub type Verdict = skip | sink(Fault)

// This is 0 at the best angle, and 1 at an angle that only just skips.
pub fn clumsiness(angle: Tilt) -> F64 {
  nose = (angle.nose - best_nose) / (steepest_nose - best_nose)
  edge = angle.edge / steepest_edge
  min(nose * nose + edge * edge, 1.0)
}

fn needed_speed(angle: Tilt) -> F64 { slowest_skip + speed_for_worst_angle * clumsiness(angle) }

pub fn judge(speed: F64, angle: Tilt) -> Verdict {
  spec is_face_down = 0.0 < angle.nose < 45.0 and angle.edge.abs() < 40.0
  claim (result == :skip) == (is_face_down and speed >= needed_speed(angle))

  // These say what a player can count on, whatever `needed_speed` works out.
  claim if is_face_down and speed >= 8.0 { result == :skip }
  claim if 15.0 <= angle.nose <= 25.0 and angle.edge.abs() <= 8.0 and speed >= 4.5 {
    result == :skip
  }

  claim if speed < 4.0 { result != :skip }

  if angle.nose <= 0.0 { return :sink(:nose_first) }
  if angle.nose >= steepest_nose { return :sink(:too_steep) }
  if angle.edge.abs() >= steepest_edge { return :sink(:edge_first) }
  if speed >= needed_speed(angle) { :skip } else { :sink(:too_slow) }
}

// A stone is never sunk for being too fast.
pub proof fn speed_never_hurts(slower: F64, faster: F64, angle: Tilt) {
  claim if slower <= faster and judge(slower, angle) == :skip { judge(faster, angle) == :skip }
}
