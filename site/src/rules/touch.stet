// What one touch of the water does to the stone. `rebound` follows a skip from step to step.
import json { Json }
import ./surface { Surface }
import ./tilt { Tilt }
import ./vector { Vector }
import ./verdict { Fault, clumsiness, judge }

pub type Speed = F64 where 0.0 <= it <= 100.0
pub type Share = F64 where 0.0 <= it <= 1.0

// `speed` is along the path, which rises at `climb` degrees. `spin` is a share of the throw's.
pub data Motion { speed: Speed, heading: F64, climb: F64, spin: Share }
pub Motion is Json

// In joules for each kilogram. A touch leaves the stone at the height at which it arrived, so this
// needn't count height.
pub spec fn energy(motion: Motion) -> F64 {
  0.5 * motion.speed * motion.speed + 8.0 * motion.spin * motion.spin
}

// The stone as it meets the water, and the water that it meets.
pub data Arrival { millis: Int, place: Vector, surface: Surface, motion: Motion, tilt: Tilt }

pub fn Arrival.water_tilt(self) -> Tilt { @surface.tilt(@motion.heading) }
pub fn Arrival.angle_to_water(self) -> Tilt { @tilt - @water_tilt() }

pub type Outcome = skipped(Motion) | sank(Fault)

// Only this file can make a Touch, so these claims cover every touch in the game.
pub type Touch { pub readonly arrival: Arrival, pub readonly outcome: Outcome }
  // The stone's speed and its angle to the water decide whether it skips.
  claim judge(@arrival.motion.speed, @arrival.angle_to_water()) == match @outcome {
    :skipped(_) => :skip
    :sank(fault) => :sink(fault)
  }
  // Still water never gives the stone more energy than it arrived with.
  claim if @outcome is :skipped(leaving) and @arrival.surface.is_still() {
    energy(leaving) <= energy(@arrival.motion)
  }
  // On any water, only a lift sends the stone off faster than it came, and every lift does.
  claim if @outcome is :skipped(leaving) {
    (leaving.speed > @arrival.motion.speed) == (unbitten_speed(@arrival) > @arrival.motion.speed)
  }
  // Outside a wake every skip costs speed, and anywhere it costs some spin.
  claim if @outcome is :skipped(leaving) and not @arrival.surface.is_in_wake() {
    leaving.speed < @arrival.motion.speed - 0.1
  }
  claim if @outcome is :skipped(leaving) { leaving.spin <= 0.99 * @arrival.motion.spin }

pub fn Touch.new(arrival: Arrival) -> Touch {
  claim identical(result.arrival, arrival)

  // A bite adds 0.4 m/s wherever there's room for it. Any other skip gets nothing. The loss outside
  // a wake has to be more than 0.1 m/s, so it's a millionth over.
  claim if result.outcome is :skipped(leaving) {
    plain = unbitten_speed(arrival)
    most = arrival.motion.speed - if arrival.surface.is_in_wake() { 0.0 } else { 0.100001 }
    is_room = result.is_lift() or plain + 0.4 <= most
    leaving.speed == if not result.is_bite() { plain } else if is_room { plain + 0.4 } else { most }
  }

  // It doesn't change the turn or the spin, and the stone climbs as any does at that speed.
  claim if result.outcome is :skipped(leaving) {
    identical(leaving.heading, arrival.motion.heading + turn(arrival))
      and leaving.spin == spin_after_skip(arrival)
      and identical(leaving.climb, climb(arrival, leaving.speed))
  }

  // Even a bite that's cut short is better than none.
  claim if result.is_bite()
      and not arrival.surface.is_in_wake()
      and result.outcome is :skipped(leaving) {
    leaving.speed > unbitten_speed(arrival)
  }

  match judge(arrival.motion.speed, arrival.angle_to_water()) {
    :skip => {
      leaving = rebound(arrival)
      proof slower_has_less_energy(leaving, arrival.motion)
      proof some_bite_fits(speed_before_bite(arrival), arrival.motion.speed)
      Touch { arrival, outcome: :skipped(leaving) }
    }
    :sink(fault) => Touch { arrival, outcome: :sank(fault) }
  }
}

pub fn Touch.is_skip(self) -> Bool {
  claim result == (judge(@arrival.motion.speed, @arrival.angle_to_water()) == :skip)

  @outcome is :skipped(_)
}

// Whether a wake sent the stone off faster than it came. What a bite adds doesn't count.
pub fn Touch.is_lift(self) -> Bool {
  claim result == (@is_skip() and unbitten_speed(@arrival) > @arrival.motion.speed)

  @is_skip() and speed_before_bite(@arrival) > @arrival.motion.speed
}

pub fn Touch.is_bite(self) -> Bool {
  spec angle = @arrival.angle_to_water()
  spec is_leaning = 8.0 <= angle.edge <= 15.0 or -15.0 <= angle.edge <= -8.0
  claim result
    == (@is_skip() and 15.0 <= angle.nose <= 25.0 and is_leaning and @arrival.surface.chop == 0.0)

  @is_skip() and can_bite(@arrival)
}

// A skip costs speed and spin, a wake may add speed, and a bite may add more, up to a limit.
fn rebound(arrival: Arrival) -> Motion {
  claim result.spin <= 0.99 * arrival.motion.spin

  speed = speed_after_bite(arrival)
  Motion {
    speed,
    heading: arrival.motion.heading + turn(arrival),
    climb: climb(arrival, speed),
    spin: arrival.motion.spin * kept_by_skip(arrival).spin,
  }
}

// Shares of the stone's speed, of its spin, and of a wake's boost.
data Shares { speed: F64, spin: F64, boost: F64 = 0.0 }

const kept_at_best = Shares { speed: 0.968, spin: 0.976, boost: 1.0 }
const lost_at_worst_angle = Shares { speed: 0.14, spin: 0.02, boost: 0.7 }
const lost_in_full_chop = Shares { speed: 0.13, spin: 0.05 }

// First, what it costs. Even a perfect skip loses a little, and a poor angle or chop loses more.
fn kept_by_skip(arrival: Arrival) -> Shares {
  miss: Share = clumsiness(arrival.angle_to_water())
  chop: Share = arrival.surface.chop.clamp(0.0, 1.0)
  Shares {
    speed: kept_at_best.speed - lost_at_worst_angle.speed * miss - lost_in_full_chop.speed * chop,
    spin: kept_at_best.spin - lost_at_worst_angle.spin * miss - lost_in_full_chop.spin * chop,
    boost: kept_at_best.boost - lost_at_worst_angle.boost * miss,
  }
}

// Second, what a wake adds. The touch is a lift if that outweighs the cost.
fn speed_before_bite(arrival: Arrival) -> F64 {
  claim identical(result, unbitten_speed(arrival))

  // The slowest skip is at 4 m/s and loses at least 3.2% of that, which is over 0.12 m/s.
  claim if not arrival.surface.is_in_wake() and arrival.motion.speed >= 4.0 {
    0.0 <= result < arrival.motion.speed - 0.12
  }

  kept = kept_by_skip(arrival)
  arrival.motion.speed * kept.speed + wake_boost(arrival) * kept.boost
}

// The most speed that one touch on a wake can add, in meters a second.
const strongest_boost = 3.4

// A wake moves slowly, so it can do nothing for a stone that's already this fast.
const fastest_boosted = 19.0

// Only a face that rises ahead of the stone pushes it along, and fully from this many degrees.
const full_boost_rise = 7.0

fn wake_boost(arrival: Arrival) -> F64 {
  claim if not arrival.surface.is_in_wake() { result == 0.0 }

  if not arrival.surface.is_in_wake() { return 0.0 }
  face = (arrival.water_tilt().nose / full_boost_rise).clamp(0.0, 1.0)
  room = (fastest_boosted - arrival.motion.speed).clamp(0.0, strongest_boost)
  room * face * min(arrival.surface.wake, 1.0)
}

// The speed that a bite gives back.
const full_bite = 0.4

// Third, what a bite adds.
fn speed_after_bite(arrival: Arrival) -> F64 {
  claim if not arrival.surface.is_in_wake() and arrival.motion.speed >= 4.0 {
    0.0 <= result < arrival.motion.speed - 0.1
  }

  claim (result > arrival.motion.speed) == (unbitten_speed(arrival) > arrival.motion.speed)

  before = speed_before_bite(arrival)
  prove (before > arrival.motion.speed) == (unbitten_speed(arrival) > arrival.motion.speed)
  if not can_bite(arrival) { return before }
  is_lift = before > arrival.motion.speed
  if is_lift { before + full_bite } else { min(before + full_bite, bite_limit(arrival)) }
}

// A skip bites between these angles to the water, with the edge to either side.
pub const least_bite_tilt = Tilt { nose: 15.0, edge: 8.0 }
pub const most_bite_tilt = Tilt { nose: 25.0, edge: 15.0 }

fn can_bite(arrival: Arrival) -> Bool {
  angle = arrival.angle_to_water()
  least_bite_tilt.nose <= angle.nose <= most_bite_tilt.nose
    and least_bite_tilt.edge <= angle.edge.abs() <= most_bite_tilt.edge
    and arrival.surface.chop == 0.0
}

// Outside a wake every skip has to cost more than 0.1 m/s. The extra millionth makes that true of a
// bite that's cut short, however the subtraction rounds.
const least_loss = 0.100001

// Last, what holds a bite back, unless it's on a lift. A slow stone's skip costs less than a full
// bite gives, and only a lift may leave faster than it came.
fn bite_limit(arrival: Arrival) -> F64 {
  claim result <= arrival.motion.speed

  arrival.motion.speed - if arrival.surface.is_in_wake() { 0.0 } else { least_loss }
}

// The stone turns toward its lower edge. A bank turns it further, and so does a fading spin.
fn turn(arrival: Arrival) -> F64 {
  carve = 0.42 * arrival.angle_to_water().edge + 0.9 * arrival.water_tilt().edge
  carve * (1.5 - 0.6 * arrival.motion.spin)
}

// A high nose makes a high hop, and a ramp adds to it. A slow stone leaves more steeply, which
// keeps its last hops long enough to steer.
fn climb(arrival: Arrival, speed: F64) -> F64 {
  kick = (3.5 + 0.36 * arrival.angle_to_water().nose) * (14.0 / speed).sqrt()
  ramp = arrival.water_tilt().nose
  kick + if ramp > 0.0 { ramp } else { 0.2 * ramp }
}

// These two say what a skip should leave with, apart from the code that works it out. The speed is
// without any bite.
spec fn unbitten_speed(arrival: Arrival) -> F64 {
  (miss, chop) = (clumsiness(arrival.angle_to_water()), arrival.surface.chop.clamp(0.0, 1.0))
  arrival.motion.speed * (0.968 - 0.14 * miss - 0.13 * chop)
    + wake_boost(arrival) * (1.0 - 0.7 * miss)
}

spec fn spin_after_skip(arrival: Arrival) -> F64 {
  (miss, chop) = (clumsiness(arrival.angle_to_water()), arrival.surface.chop.clamp(0.0, 1.0))
  arrival.motion.spin * (0.976 - 0.02 * miss - 0.05 * chop)
}

// The spin, the chop, a wake, the place and the time have no say in whether a stone skips.
pub proof fn nothing_else_decides(one: Touch, other: Touch) {
  spec (a, b) = (one.arrival, other.arrival)
  claim if identical((a.motion.speed, a.motion.heading), (b.motion.speed, b.motion.heading))
      and identical((a.tilt, a.surface.slope), (b.tilt, b.surface.slope)) {
    (one.outcome is :skipped(_)) == (other.outcome is :skipped(_))
  }
}

pub proof fn skip_adds_no_spin(touch: Touch) {
  claim if touch.outcome is :skipped(leaving) { leaving.spin <= touch.arrival.motion.spin }

  prove 0.99 * touch.arrival.motion.spin <= touch.arrival.motion.spin
}

// What still water takes is far more than rounding in the air could give back.
pub proof fn loss_outlasts_the_hop(touch: Touch, landing: Motion) {
  claim if touch.outcome is :skipped(leaving)
      and touch.arrival.surface.is_still()
      and landing.speed <= leaving.speed + 1e-6
      and landing.spin == leaving.spin {
    energy(landing) < energy(touch.arrival.motion)
  }
}

proof fn slower_has_less_energy(slower: Motion, faster: Motion) {
  claim if slower.speed < faster.speed - 0.1 and slower.spin <= 0.99 * faster.spin {
    energy(slower) <= energy(faster)
  }
}

// A skip that has lost over 0.12 m/s has room for some bite, since it need only lose `least_loss`.
proof fn some_bite_fits(plain: F64, arriving: Speed) {
  claim if 0.0 <= plain < arriving - 0.12 {
    plain + full_bite > plain and arriving - least_loss > plain
  }
}
