// One throw, from the stone leaving the hand until it stops.
import ./course { Course, Gate, earned }
import ./hop { Arc, Hop, to_seconds, touch_millis }
import ./stone { Stone }
import ./tilt { Tilt }
import ./touch { Motion, Touch, energy, loss_outlasts_the_hop, skip_adds_no_spin }
import ./trail { Trail }
import ./vector { Vector }
import ./verdict { Fault }
import ./water { Water }

const throw = Arc {
  start: 0,
  from: Vector {},
  height: 0.9,
  motion: Motion { speed: 15.0, heading: 0.0, climb: 9.0, spin: 1.0 },
}

const crossing_points = 50

pub type Ending = sank(Fault) | crossed | came_back | ran_aground | hit_boat

pub type Run {
  pub readonly water: Water,
  pub readonly millis: Int,
  pub readonly stone: Stone,
  pub readonly hop: Hop,
  pub readonly touches: List<Touch>,
  pub readonly ending: Ending?,
  pub readonly course: Course,
  pub readonly trail: Trail,
}
  // No touch is counted twice: each begins after the one before it is over.
  claim every i in 1..@touches.size {
    @touches[i].arrival.millis >= @touches[i - 1].arrival.millis + touch_millis
  }
  // The stone never skips or sinks on land.
  claim every touch in @touches { not @water.is_land(touch.arrival.place) }
  // No millisecond of a hop is overlooked, and it's this run's own water that ends it.
  claim @hop.ends_at_first_obstacle(@water)
  // The trail ends with the hop that the stone is on.
  claim identical(@trail.arcs[@trail.arcs.size - 1], @hop.arc)
  // Every touch is a skip, but for the last of a run that sank.
  claim every i, touch in @touches {
    touch.is_skip() == not (@ending is some(:sank(_)) and i == @touches.size - 1)
  }
  // While the stone flies, it has skipped at every touch, and is on the hop that the last gave it.
  claim if @ending is none {
    @hop.arc.start <= @millis < @hop.end and @touches.all(touch => touch.is_skip())
  }
  claim if @ending is none and @touches.last() is some(last) {
    last.outcome is :skipped(leaving) and @hop.follows(last.arrival, leaving, @water)
  }
  // A run ends where its last hop does, and in the way that fits what the stone met there.
  claim if @ending is some(ending) {
    @millis == @hop.end and match ending {
      :crossed => @hop.obstacle == :far_shore
      :came_back => @hop.obstacle == :near_shore
      :ran_aground => @hop.obstacle == :headland
      :hit_boat => @hop.obstacle == :boat
      :sank(fault) => @hop.obstacle == :water
        and @touches.last() is some(last)
        and last.arrival.millis == @millis
        and last.outcome == :sank(fault)
    }
  }

pub fn Run.new(water: Water, gates: [Gate] = []) -> Run {
  claim identical(result.water, water) and identical(result.hop.arc, throw)
  claim result.millis == 0 and result.touches.is_empty() and result.ending is none
  claim identical(result.course.gates, gates) and result.course.decisions.is_empty()

  Run {
    water,
    millis: 0,
    stone: Stone {},
    hop: Hop(throw, water),
    touches: [],
    ending: none,
    course: Course(gates),
    trail: Trail(throw),
  }
}

// Moves on by one millisecond.
pub fn Run.tick(edit self, push: Tilt) {
  spec was_flying = old @ending is none
  spec met = (old @hop).arc.obstacle_at(old @millis + 1, old @water)
  spec meets_water = was_flying and met == :water

  claim if was_flying { @millis == old @millis + 1 and identical(@water, old @water) }

  // A touch is added just when the stone meets the water, and the earlier ones are left alone.
  claim @touches.size == old @touches.size + if meets_water { 1 } else { 0 }
  claim every i, touch in old @touches { identical(@touches[i], touch) }

  // It's judged by the water at the stone's own spot, at that moment.
  claim if meets_water and @touches.last() is some(touch) {
    touch.arrival.millis == @millis
      and identical(touch.arrival.place, (old @hop).arc.place_at(@millis))
      and identical(
        touch.arrival.surface,
        @water.surface_at(touch.arrival.place, to_seconds(@millis)),
      )
      and identical(touch.arrival.tilt, @stone.tilt)
      and touch.is_skip() == (@ending is none)
  }

  // It's judged at the speed, heading and spin that its arc has there.
  claim if meets_water and @touches.last() is some(touch) {
    identical(
      touch.arrival.motion.speed,
      (old @hop).arc.speed_at_height(touch.arrival.surface.height),
    )
      and identical(touch.arrival.motion.heading, (old @hop).arc.motion.heading)
      and identical(touch.arrival.motion.spin, (old @hop).arc.motion.spin)
  }

  // Only a touch changes the stone's arc, so steering can't give it speed or spin.
  claim if not meets_water { identical(@hop, old @hop) }

  // The hop after a skip comes from that touch and the water alone.
  claim if meets_water and @touches.last() is some(touch) and touch.outcome is :skipped(leaving) {
    identical(@hop, Hop.after(touch.arrival, leaving, @water))
  }

  // Spin never comes back.
  claim @spin() <= (old self).spin()

  // From one touch of still water to the next, the stone only ever loses energy.
  claim if meets_water and @touches.size >= 2 {
    (earlier, later) = (@touches[@touches.size - 2].arrival, @touches[@touches.size - 1].arrival)
    if earlier.surface.is_still() and later.surface.is_still() {
      energy(later.motion) < energy(earlier.motion)
    }
  }

  // A boat or land ends the run at once, and nothing ends it in the air.
  claim if was_flying and not meets_water { (@ending is none) == (met is none) }

  // Gates are decided by where the stone now is, even as the run ends. What carves one is the touch
  // that began the hop, and never a touch in this same millisecond.
  claim if was_flying {
    is_from_face = (old @touches).last() is some(last) and last.arrival.surface.is_face()
    @course.follows(old @course, (old @hop).arc.place_at(@millis), @millis, is_from_face)
  }

  // The trail gives the arc that the stone is on now, and goes on giving each earlier moment's.
  claim if @millis >= 0 { identical(@trail.arc_at(@millis), @hop.arc) }
  claim every moment in 0..=old @millis {
    identical(@trail.arc_at(moment), (old @trail).arc_at(moment))
  }

  // A run that's over stays as it is.
  claim if old @ending is not none { identical(self, old self) }

  if @ending is not none { return }
  @stone.steer(push, @hop.arc.motion.spin, to_seconds(1))
  @millis += 1
  is_from_face = @touches.last() is some(last) and last.arrival.surface.is_face()
  @course.reach(@hop.arc.place_at(@millis), @millis, is_from_face)
  if @millis < @hop.end { return }

  match @hop.obstacle {
    :far_shore => @ending = :crossed
    :near_shore => @ending = :came_back
    :headland => @ending = :ran_aground
    :boat => @ending = :hit_boat
    :water => {
      touch = Touch(@hop.arrival(@water, @stone.tilt))
      proof skip_adds_no_spin(touch)
      if @touches.last() is some(last) {
        proof loss_outlasts_the_hop(last, touch.arrival.motion)
      }

      match touch.outcome {
        :sank(fault) => @ending = :sank(fault)
        :skipped(leaving) => {
          @hop = Hop.after(touch.arrival, leaving, @water)
          @trail.add(@hop.arc)
          @stone.jolt(leaving.spin, touch.arrival.surface.chop)
        }
      }

      @touches.push(touch)
    }
  }
}

// Give a run any other gates, decided in any way, and a tick does just the same to all the rest.
pub fn gates_change_no_flight(take run: Run, course: Course, push: Tilt) -> ProofOnly<Bool> {
  claim result

  var other = Run { ..run, course }
  run.tick(push)
  other.tick(push)
  prove identical(run.touches, other.touches)
  prove identical(run.hop, other.hop)
  prove identical(run.stone, other.stone)
  proof_only(identical(other, Run { ..run, course: other.course }))
}

// The touch that's coming, if the stone kept its present tilt. It's none if the run is over, or
// this hop won't end on the water.
pub fn Run.forecast(self) -> Touch? {
  claim (result is none) == (@ending is not none or @hop.obstacle != :water)
  claim if result is some(touch) {
    identical(touch.arrival.place, @hop.arc.place_at(@hop.end))
      and identical(
        touch.arrival.surface,
        @water.surface_at(touch.arrival.place, to_seconds(@hop.end)),
      )
      and identical(
        touch.arrival.motion.speed,
        @hop.arc.speed_at_height(touch.arrival.surface.height),
      )
      and identical(touch.arrival.motion.heading, @heading())
      and identical(touch.arrival.motion.spin, @spin())
      and touch.arrival.millis == @hop.end
      and identical(touch.arrival.tilt, @stone.tilt)
  }

  if @ending is not none or @hop.obstacle != :water { return none }
  Touch(@hop.arrival(@water, @stone.tilt))
}

pub fn Run.place(self) -> Vector { @hop.arc.place_at(@millis) }
pub fn Run.height(self) -> F64 { @hop.arc.height_at(@millis) }
pub fn Run.speed(self) -> F64 { @hop.arc.speed_at_height(@height()) }
pub fn Run.spin(self) -> F64 { @hop.arc.motion.spin }
pub fn Run.heading(self) -> F64 { @hop.arc.motion.heading }

pub fn Run.skips(self) -> Int {
  // Each touch scores one skip, except for one that sank the stone.
  claim result == @touches.size - if @ending is some(:sank(_)) { 1 } else { 0 }

  @touches.count(touch => touch.is_skip())
}

pub fn Run.lifts(self) -> Int { @touches.count(touch => touch.is_lift()) }

pub fn Run.points(self) -> Int {
  spec for_gates = earned(@course.decisions, @course.decisions.size)
  claim result == for_gates + if @ending == :crossed { 50 } else { 0 }

  @course.earnings().sum() + if @ending == :crossed { crossing_points } else { 0 }
}

// How far across the stone is, in whole meters. Only a stone on the far shore has gone all the way.
pub fn Run.meters(self) -> Int {
  // Nobody is credited with the whole lake unless the stone has come down on the far shore.
  spec whole = @water.width.to_int_clamped(1, 100_000)
  claim 0 <= result <= whole and (result == whole) == (@ending == :crossed)
  claim if result == whole { @place().y >= @water.width }

  width = @water.width.to_int_clamped(1, 100_000)
  if @ending == :crossed { width } else { @place().y.floor().to_int_clamped(0, width - 1) }
}
