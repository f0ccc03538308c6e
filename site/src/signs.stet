// How a gate is shown, on the water, on the map and beside the score.
import ./rules/course { Course }

// A glyph is a line to stroke inside a badge of `badge_radius`.
pub table Sign | color: Literal | word: Str | glyph: Literal {
  ahead        | "#a9b6cc"      | "Ahead"   | ""
  next         | "#ffffff"      | "Next"    | "M-3.5 2L0 -2.5L3.5 2"
  missed       | "#ff7a86"      | "Missed"  | "M-3 -3L3 3M3 -3L-3 3"
  passed       | "#6fd0ff"      | "Passed"  | "M-4 0L-1 3L4 -3"
  carved       | "#e79bff"      | "Carved"  | "M0 -4L4 0L0 4L-4 0Z"
}

pub const badge_radius = 8.0

pub fn sign_of(course: Course, gate_index: Int) -> Sign {
  if gate_index == course.decisions.size { return :next }
  decision = course.decisions.get(gate_index) else return :ahead
  match decision.passage {
    :missed => :missed
    :passed => :passed
    :carved => :carved
  }
}
