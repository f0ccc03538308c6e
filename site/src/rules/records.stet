// The player's best on each lake.
import json { Json }

// The two may come from different runs.
pub data Best { meters: Int = 0, skips: Int = 0 }
pub Best is Json

// The keys are the lakes' names.
pub data Records { bests: Map<Text, Best> = Map() }
pub Records is Json

pub fn Records.best_on(self, lake: Str) -> Best { @bests.get(lake) else Best {} }

// Returns the best as it stood before this run.
pub fn Records.add(edit self, lake: Str, run: Best) -> Best {
  claim result == (old self).best_on(lake)
  claim @best_on(lake).meters == max(result.meters, run.meters)
  claim @best_on(lake).skips == max(result.skips, run.skips)
  claim every name, best in old @bests { name == lake or @best_on(name) == best }

  before = copy @best_on(lake)
  @bests[lake] = Best {
    meters: max(before.meters, run.meters),
    skips: max(before.skips, run.skips),
  }

  before
}
