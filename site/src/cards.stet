// What's shown over the lake before a run, and during a pause.
import ./game
import ./legend { Legend }
import ./outlook { Outlook }
import ./rules/lake { Lake }

pub view Welcome() {
  <div class="beach">
    <header class="title">
      <h1>"Steering a Skipping Stone"</h1>
      <p>"Tip it between skips, and carve your way to the far shore."</p>
    </header>
    <section class="panel welcome">
      <HowToPlay/>
      <div class="lakes" role="group" aria-label="Lake">
        for lake in Lake.all { <LakeButton lake={lake}/> }
      </div>
      <div class="start">
        <button class="primary" autofocus on.click={game.throw()}>"Throw"</button>
        <LegendButton/>
      </div>
    </section>
  </div>
}

view LakeButton(lake: Lake) {
  best = game.records.best_on(lake.name)
  width = lake.water.width.to_int_clamped()

  <button
    class="plain lake {lake.name}"
    aria-pressed={game.lake == lake}
    on.click={game.go_to_beach(lake)}
  >
    <b>{lake.title}</b>
    <small>
      if best.meters >= width {
        "Crossed ✓"
      } else if best.meters > 0 {
        "{best.meters} of {width} m"
      } else {
        "{width} m across"
      }
    </small>
    if best.points is some(points) {
      <span class="points">{points.with_noun("point", "points")}</span>
    }
  </button>
}

view HowToPlay() {
  <ul class="how">
    <li class="keys">
      <span><kbd>"↑"</kbd><kbd>"↓"</kbd></span>"Tip the nose. Higher hops further."
    </li>
    <li class="keys">
      <span><kbd>"←"</kbd><kbd>"→"</kbd></span>"Lean to turn. Or drag to do both."
    </li>
    <li class="touch">
      <span>"Drag"</span>"Up and down tips the nose. Sideways leans it into a turn."
    </li>
    <li>
      <span><i style.color={Outlook.lift.color}></i></span>
      "Land nose up on a wake's face for speed. Dark chop drains it."
    </li>
    <li>
      <span><i style.color={Outlook.stop.color}></i></span>
      "A red marker means that the next touch would sink it."
    </li>
  </ul>
}

view LegendButton() {
  var is_open = false

  <button on.click={@is_open = true}>"How it works"</button>
  if @is_open { <Legend on.close={@is_open = false}/> }
}

pub view Paused() {
  <div class="middle">
    <section class="panel paused">
      <h2>"Paused"</h2>
      <HowToPlay/>
      <div class="row">
        <button class="primary" autofocus on.click={game.resume()}>"Resume"</button>
        <button on.click={game.go_to_beach(game.lake)}>"Give up"</button>
        <LegendButton/>
      </div>
    </section>
  </div>
}
