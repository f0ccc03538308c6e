// A game in which the player steers a skipping stone across a reservoir.
import site
import ./chart { Chart }
import ./controls
import ./game
import ./instruments { Instruments, Joystick, Score }
import ./stage { Stage }

const config = site.Config { wasm: ["site/src/picture/shading"] }

view Page() {
  <main class="dark" on.keydown={press(event)} on.keyup={controls.release_key(event)}>
    <Stage/>
    if game.phase != :ready { <Score run={game.play.run}/> }
    if game.phase is :flying | :paused {
      <Instruments run={game.play.run}/>
      <Chart run={game.play.run} seconds={game.play.water_seconds()}/>
      <Joystick/>
    }
    match game.phase {
      :ready | :over => <button autofocus on.click={game.throw()}>"Throw"</button>
      :paused => <button autofocus on.click={game.resume()}>"Resume"</button>
      :flying => <button on.click={game.pause()}>"Pause"</button>
    }
  </main>
}

fn press(event: KeyEvent) {
  if event.ctrl or event.meta or event.alt { return }
  if controls.steers(event) {
    controls.hold_key(event)
    if game.phase == :flying { event.prevent_default() }
  } else if event.key == "Escape" and not event.repeat {
    if game.phase == :paused { game.resume() } else { game.pause() }
  }
}
