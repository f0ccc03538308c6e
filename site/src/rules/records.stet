// The player's best on each lake.
import json { Json }
import ./run { Run }

// These may come from different runs. A record from before there were gates has no points.
pub data Best { meters: Int = 0, skips: Int = 0, points: Int? = none }
pub Best is Json

// The keys are the lakes' names. Other files can change them only by `add`.
pub type Records { bests: Map<Text, Best> = Map() }
pub Records is Json

pub fn Records.new() -> Records {
  claim result.bests.is_empty()

  Records {}
}

pub fn Records.best_on(self, lake: Str) -> Best { @bests.get(lake) else Best {} }

// Returns the best as it stood before this run.
pub fn Records.add(edit self, lake: Str, run: Run) -> Best {
  claim result == (old self).best_on(lake)

  // A run that's given up before its end sets no record.
  claim if run.ending is none { identical(self, old self) }
  claim if run.ending is not none {
    @best_on(lake).meters == max(result.meters, run.meters())
      and @best_on(lake).skips == max(result.skips, run.skips())
      and @best_on(lake).points == max(result.points else 0, run.points())
  }

  claim every name, best in old @bests { name == lake or @best_on(name) == best }
  claim every name, _ in @bests { name == lake or (old @bests).has(name) }

  before = copy @best_on(lake)
  if run.ending is none { return before }
  @bests[lake] = Best {
    meters: max(before.meters, run.meters()),
    skips: max(before.skips, run.skips()),
    points: max(before.points else 0, run.points()),
  }

  before
}
