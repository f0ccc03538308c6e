// What's shown over the lake before a run, during a pause, and afterward.
import ./game
import ./rules/run { Ending, Run }

pub view Welcome() {
  <header class="title">
    <h1>"Steering a Skipping Stone"</h1>
    <p>"Tip it between skips, and carve your way to the far shore."</p>
  </header>
  <section class="panel welcome">
    <HowToPlay/>
    <button class="primary" autofocus on.click={game.throw()}>"Throw"</button>
  </section>
}

view HowToPlay() {
  <ul class="how">
    <li class="keys"><span><kbd>"↑"</kbd><kbd>"↓"</kbd></span>"Tip the nose, for a longer or a shorter hop."</li>
    <li class="keys"><span><kbd>"←"</kbd><kbd>"→"</kbd></span>"Drop an edge to turn. Dragging works too."</li>
    <li class="touch"><span>"Drag"</span>"Up and down tips the nose. Sideways drops an edge to turn."</li>
    <li><span><i class="gold"></i></span>"Meet a gold wake with the nose up to gain speed. Keep out of the chop."</li>
    <li><span><i class="red"></i></span>"A red marker means that the next touch would sink it."</li>
  </ul>
}

pub view Paused() {
  <section class="panel paused">
    <h2>"Paused"</h2>
    <HowToPlay/>
    <div class="row">
      <button class="primary" autofocus on.click={game.resume()}>"Resume"</button>
      <button on.click={game.pick_up_stone()}>"Give up"</button>
    </div>
  </section>
}

pub view Result(run: Run, ending: Ending) {
  (headline, lesson) = words_for(ending)
  <section class="panel result">
    <hgroup role="status"><h2>{headline}</h2><p>{lesson}</p></hgroup>
    <dl>
      <div><dt>"Skips"</dt><dd>"{run.skips()}"</dd></div>
      <div><dt>"Meters"</dt><dd>"{run.meters()}"</dd></div>
      <div><dt>"Lifts"</dt><dd class="lifts">"{run.lifts()}"</dd></div>
    </dl>
    <div class="choices">
      <button class="primary" autofocus on.click={game.throw()}>"Throw again"</button>
    </div>
  </section>
}

table words_for(ending: Ending) -> (Str, Str) {
  :crossed => ("All the way across!", "It clattered onto the far shore.")
  :came_back => ("Back where it began", "It carved right round to your own shore.")
  :hit_boat => ("Clonk", "It hit a boat. The wake is behind the lamp.")
  :sank(:nose_first) => ("It dug in", "Keep the nose above the water, and higher on a wave's face.")
  :sank(:too_steep) => ("It stalled", "The nose was too high, and the stone slapped to a stop.")
  :sank(:edge_first) => ("It sliced in", "One edge was too low. Lean less as the spin fades.")
  :sank(:too_slow) => ("Out of speed", "Clean touches keep more of it, and gold wakes give it back.")
}
