// Each lake's best finished run, which flies again beside later throws.
import json { Json, RawJson }
import ./hop { Arc }
import ./run { Run }
import ./trail { Trail }

// `millis` is how long the run lasted.
pub data Ghost { points: Int, meters: Int, millis: Int, trail: Trail }
pub Ghost is Json

pub fn Ghost.new(run: Run) -> Ghost {
  claim identical(result.trail, run.trail) and result.millis == run.millis
  claim result.points == run.points() and result.meters == run.meters()

  Ghost { points: run.points(), meters: run.meters(), millis: run.millis, trail: run.trail }
}

// The hop that it was on that long after its throw, or none if its run had ended.
pub fn Ghost.arc_at(self, millis: Int) -> Arc? {
  require millis >= 0
  claim (result is none) == (millis > @millis)
  claim if result is some(arc) { identical(arc, @trail.arc_at(millis)) }

  if millis > @millis { none } else { @trail.arc_at(millis) }
}

fn Ghost.beats(self, other: Ghost) -> Bool {
  // Most points, then most meters, then least time. A full tie beats nothing.
  claim result
    == (@points > other.points
      or (@points == other.points and @meters > other.meters)
      or (@points == other.points and @meters == other.meters and @millis < other.millis))

  (@points, @meters, other.millis) > (other.points, other.meters, @millis)
}

// The keys are the lakes' names. Other files can change them only by `add`.
pub type Ghosts { lakes: Map<Text, Ghost> = Map() }
pub Ghosts is Json

pub fn Ghosts.new() -> Ghosts { Ghosts {} }

data Unread { lakes: Map<Text, RawJson> }
Unread is Json

// Each ghost is read by itself, so that one that's unreadable doesn't take the others with it.
pub fn read_ghosts(text: Str) -> Ghosts? {
  unread = try json.try_decode<Unread>(text)
  var ghosts = Ghosts()
  for lake, saved in unread.lakes {
    ghost = saved.decode<Ghost>() catch _ { continue }
    if ghost.trail.arcs.all(can_be_flown) { ghosts.lakes[lake] = ghost }
  }

  ghosts
}

// A damaged arc's numbers can be so large that they overflow, and the canvas won't draw that.
fn can_be_flown(arc: Arc) -> Bool {
  (arc.place_at(arc.start).length() + arc.height_at(arc.start).powi(2)).is_finite()
}

pub fn Ghosts.on(self, lake: Str) -> read Ghost? { @lakes.get(lake) }

pub fn Ghosts.add(edit self, lake: Str, run: Run) {
  spec is_best = run.ending is not none
    and if (old self).on(lake) is some(held) { Ghost(run).beats(held) }
  claim if is_best { @on(lake) is some(ghost) and identical(ghost, Ghost(run)) }
  claim if not is_best { identical(self, old self) }

  // No lake loses its ghost, or has it swapped for one with fewer points or from another lake.
  claim every name, held in old @lakes {
    @on(name) is some(ghost)
      and ghost.points >= held.points
      and (name == lake or identical(ghost, held))
  }

  claim every name, _ in @lakes { name == lake or (old @lakes).has(name) }

  if run.ending is none { return }
  ghost = Ghost(run)
  if @on(lake) is some(held) and not ghost.beats(held) { return }
  @lakes[lake] = ghost
}
