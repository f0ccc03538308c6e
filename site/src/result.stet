// The card that says how a run ended, and what it scored.
import ./game
import ./outlook { Outlook }
import ./picture/room { most_card_share }
import ./rules/lake { Lake }
import ./rules/run { Ending, Run }

pub view Result(run: Run, ending: Ending) {
  (headline, lesson) = words_for(ending)

  <section class="panel result" style.--most-height="{100.0 * most_card_share}%">
    <hgroup role="status"><h2>{headline}</h2><p>{lesson}</p></hgroup>
    <dl>
      <Figure label="Points" count={run.points()} best={game.best_before.points else 0}/>
      <div>
        <dt>"Gates"</dt>
        <dd class="count">"{run.course.passed()}"</dd>
        <dd class="total">"of {run.course.gates.size}"</dd>
      </div>
      <Figure label="Skips" count={run.skips()} best={game.best_before.skips}/>
      <Figure label="Meters" count={run.meters()} best={game.best_before.meters}/>
      <div>
        <dt>"Lifts"</dt><dd class="count" style.color={Outlook.lift.color}>"{run.lifts()}"</dd>
      </div>
    </dl>
    <div class="choices">
      <button class="primary" autofocus on.click={game.throw()}>"Throw again"</button>
      if ending == :crossed and Lake.all.get(Int(game.lake) + 1) is some(next) {
        <button on.click={game.go_to_beach(next)}>"Next lake"</button>
      } else {
        <button on.click={game.go_to_beach(game.lake)}>"Change lake"</button>
      }
    </div>
  </section>
}

view Figure(label: Str, count: Int, best: Int) {
  <div>
    <dt>{label}</dt>
    <dd class="count">"{count}"</dd>
    if count > best {
      <dd class="best new">"New best"</dd>
    } else {
      <dd class="best">"Best {best}"</dd>
    }
  </div>
}

table words_for(ending: Ending) -> (Str, Str) {
  :crossed           => ("All the way across!", "It clattered onto the far shore.")
  :came_back         => ("Back where it began", "It carved right round to your own shore.")
  :ran_aground       => ("Run aground", "It came down on a headland. The shores bend in at the sides.")
  :hit_boat          => ("Clonk", "It hit a boat. The wake is behind the lamp.")
  :sank(:nose_first) => ("It dug in", "Keep the nose above the water, and higher on a wave's face.")
  :sank(:too_steep)  => ("It stalled", "The nose was too high, and the stone slapped to a stop.")
  :sank(:edge_first) => ("It sliced in", "One edge was too low. Lean less as the spin fades.")
  :sank(:too_slow)   => ("Out of speed", "Clean touches keep more of it, and gold wakes give it back.")
}
