// The stone's arc from one touch to the next. Tipping the stone doesn't bend the arc, so where it
// will come down is known from the moment that it leaves the water.
import json { Json }
import ./tilt { Tilt }
import ./touch { Arrival, Motion }
import ./vector { Vector }
import ./water { Water }

const gravity = 9.8

// A touch lasts this long, so the stone can't come down on the water again any sooner.
pub const touch_millis = 60

// A shore is what's on or beyond its straight line, and a headland is any land between the two
// lines.
pub type Obstacle = water | far_shore | near_shore | headland | boat

// The rules count time in whole milliseconds from the throw, so a run goes the same way at any
// frame rate.
pub fn to_seconds(millis: Int) -> F64 { F64(millis) / 1000.0 }

pub data Arc { start: Int, from: Vector, height: F64, motion: Motion }
pub Arc is Json

// The arc on which the stone leaves the spot where it arrived.
pub fn Arc.after(arrival: Arrival, leaving: Motion) -> Arc {
  claim result.start == arrival.millis and identical(result.motion, leaving)
  claim identical(result.from, arrival.place) and identical(result.height, arrival.surface.height)

  Arc {
    start: arrival.millis,
    from: arrival.place,
    height: arrival.surface.height,
    motion: leaving,
  }
}

fn Arc.level_speed(self) -> F64 { @motion.speed * @motion.climb.to_radians().cos() }
fn Arc.rising_speed(self) -> F64 { @motion.speed * @motion.climb.to_radians().sin() }

pub fn Arc.place_at(self, millis: Int) -> Vector {
  @from + Vector.toward(@motion.heading) * (@level_speed() * to_seconds(millis - @start))
}

pub fn Arc.height_at(self, millis: Int) -> F64 {
  seconds = to_seconds(millis - @start)
  @height + (@rising_speed() - 0.5 * gravity * seconds) * seconds
}

// The air takes nothing, so the stone only trades height for speed.
pub fn Arc.speed_at_height(self, height: F64) -> F64 {
  // Back at the height that it left from, it has the speed that it left with, but for rounding.
  claim if height == @height and height.abs() <= 1000.0 {
    @motion.speed - 1e-6 <= result <= @motion.speed + 1e-6
  }

  max(@motion.speed * @motion.speed + 2.0 * gravity * (@height - height), 0.0).sqrt()
}

pub fn Arc.obstacle_at(self, millis: Int, water: Water) -> Obstacle? {
  spec spot = @place_at(millis)
  spec is_in_boat = any boat in water.boats {
    boat.is_hit(spot, @height_at(millis), to_seconds(millis))
  }

  spec is_up = @height_at(millis) > water.surface_at(spot, to_seconds(millis)).height
  spec is_between = not (spot.y <= 0.0 or spot.y >= water.width)
  claim match result {
    none => is_up and not is_in_boat
    some(:boat) => is_in_boat
    some(:far_shore) => not is_in_boat and not is_up and spot.y >= water.width
    some(:near_shore) => not is_in_boat and not is_up and spot.y <= 0.0
    some(:headland) => not is_in_boat and not is_up and is_between and water.is_land(spot)
    some(:water) => not is_in_boat and not is_up and is_between and not water.is_land(spot)
  }

  (place, height, seconds) = (@place_at(millis), @height_at(millis), to_seconds(millis))
  if water.boats.any(boat => boat.is_hit(place, height, seconds)) { return :boat }
  if height > water.surface_at(place, seconds).height { return none }
  if place.y >= water.width { return :far_shore }
  if place.y <= 0.0 { return :near_shore }
  if water.is_land(place) { :headland } else { :water }
}

pub type Hop { pub readonly arc: Arc, pub readonly end: Int, pub readonly obstacle: Obstacle }
  claim @end > @arc.start

pub spec fn Hop.ends_at_first_obstacle(self, water: Water) -> Bool {
  @arc.obstacle_at(@end, water) == @obstacle
    and every millis in @arc.start + 1..@end { @arc.obstacle_at(millis, water) is none }
}

pub fn Hop.new(arc: Arc, water: Water) -> Hop {
  claim identical(result.arc, arc) and result.ends_at_first_obstacle(water)

  var end = arc.start + 1
  loop {
    if arc.obstacle_at(end, water) is some(obstacle) { return Hop { arc, end, obstacle } }
    end += 1
  }
}

spec fn Arc.is_caught_early(self, water: Water) -> Bool {
  any millis: Int {
    0 < millis - @start < touch_millis and @obstacle_at(millis, water) == :water
  }
}

// The stone leaves as its touch sent it, unless that would put it back in the water before the
// touch was over. Then only its climb differs, and it does stay out of the water for that long.
pub spec fn Hop.follows(self, arrival: Arrival, leaving: Motion, water: Water) -> Bool {
  sent = Arc.after(arrival, leaving)
  (identical(@arc, sent) or sent.is_caught_early(water))
    and identical(@arc, Arc.after(arrival, Motion { ..leaving, climb: @arc.motion.climb }))
    and (@obstacle != :water or @end >= arrival.millis + touch_millis)
}

// The hop that follows a skip. If a wave rises into the stone's path before the touch is over, the
// stone rides up it, and leaves just steeply enough to stay clear.
pub fn Hop.after(arrival: Arrival, leaving: Motion, water: Water) -> Hop {
  claim result.follows(arrival, leaving, water) and result.ends_at_first_obstacle(water)

  var hop = Hop(Arc.after(arrival, leaving), water)
  while hop.obstacle == :water and hop.end < arrival.millis + touch_millis {
    invariant identical(hop.arc, Arc.after(arrival, leaving))
      or Arc.after(arrival, leaving).is_caught_early(water)

    climb = hop.arc.motion.climb + 0.1
    if climb > 90.0 { panic("no wave rises as fast as a stone that skips") }
    hop = Hop(Arc.after(arrival, Motion { ..leaving, climb }), water)
  }

  hop
}

// How the stone will meet the water, if it has this tilt by then.
pub fn Hop.arrival(self, water: Water, tilt: Tilt) -> Arrival {
  place = @arc.place_at(@end)
  surface = water.surface_at(place, to_seconds(@end))
  rising = @arc.rising_speed() - gravity * to_seconds(@end - @arc.start)
  motion = Motion {
    ..@arc.motion,
    speed: @arc.speed_at_height(surface.height),
    climb: rising.atan2(@arc.level_speed()).to_degrees(),
  }

  Arrival { millis: @end, place, surface, motion, tilt }
}
