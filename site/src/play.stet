// A run as it's watched: in slow motion, with a camera that follows the stone.
import ./picture/camera { Pose }
import ./rules/easing { ease }
import ./rules/ghosts { Ghost }
import ./rules/hop { to_seconds }
import ./rules/lake { Lake }
import ./rules/run { Run }
import ./rules/tilt { Tilt }
import ./rules/touch { Touch }
import ./rules/vector { Vector }

// A real stone skips too quickly to steer, so the run goes at this share of its true speed.
pub const slow_motion = 0.5

// After a run, the water's time goes on for at most this many seconds more.
const settling_seconds = 10.0

pub type Play {
  pub readonly run: Run,
  // Real seconds since the stone was picked up, and since it stopped.
  pub readonly clock: F64 = 0.0,
  pub readonly seconds_since_end: F64 = 0.0,
  ghost: Ghost? = none,
  // This keeps the run's time, and goes on after it has ended, since the ghost may fly for longer.
  millis_since_throw: Int = 0,
  // The part of a millisecond that's left over from the last frame.
  spare_millis: F64 = 0.0,
  // The camera takes a moment to catch up with these two.
  followed_heading: F64 = 0.0,
  followed_height: F64,
}

pub fn Play.new(lake: Lake) -> Play {
  run = Run(lake.water, gates: lake.gates)
  Play { run, followed_height: run.height() }
}

// Lets time pass before the throw.
pub fn Play.wait(edit self, seconds: F64) { @clock += seconds }

pub fn Play.chase(edit self, ghost: Ghost) { @ghost = ghost }

// The ghost's place and height, for as long as it flies.
pub fn Play.ghost_spot(self) -> (Vector, F64)? {
  arc = try @ghost?.arc_at(@millis_since_throw)
  (arc.place_at(@millis_since_throw), arc.height_at(@millis_since_throw))
}

pub fn Play.advance(edit self, seconds: F64, push: Tilt) {
  @clock += seconds
  was_over = @run.ending is not none
  @spare_millis += 1000.0 * slow_motion * seconds
  while @spare_millis >= 1.0 {
    @run.tick(push)
    @millis_since_throw += 1
    @spare_millis -= 1.0
  }

  if was_over {
    @seconds_since_end += seconds
    return
  }

  @followed_heading += (@run.heading() - @followed_heading) * (1.0 - (-3.5 * seconds).exp())
  @followed_height += (@run.height() - @followed_height) * (1.0 - (-3.0 * seconds).exp())
}

// The moment at which the boats and the waves are drawn. After the run this clock winds down, so
// that the last view settles. `tanh` starts it at the pace that it had, and levels off at 1.
pub fn Play.water_seconds(self) -> F64 {
  unslowed = slow_motion * @seconds_since_end
  to_seconds(@run.millis) + settling_seconds * (unslowed / settling_seconds).tanh()
}

// The camera starts low, under a wide sky, and rises as the stone sets off.
pub fn Play.chase_pose(self) -> Pose {
  risen = ease(to_seconds(@run.millis) / 0.4)
  Pose {
    place: @run.place() - Vector.toward(@followed_heading) * 6.8,
    height: 1.5 + 2.0 * risen + 0.8 * @followed_height,
    heading: @followed_heading,
    horizon: 0.39 - 0.13 * risen,
  }
}

// How far the last view's colors have come in, from 0 during the run to 1 as the camera rises.
pub fn Play.hindsight(self) -> F64 { ease(@seconds_since_end / 2.0) }

// How long ago a touch was, in real seconds.
pub fn Play.age_of(self, touch: Touch) -> F64 {
  to_seconds(@run.millis - touch.arrival.millis) / slow_motion + @seconds_since_end
}

// Once the camera has pulled back, the touches light up again in turn. This is how long ago one
// did, which is negative until then.
pub fn Play.seconds_since_replay(self, touch_index: Int) -> F64 {
  @seconds_since_end - 3.4 - 0.11 * F64(touch_index)
}
