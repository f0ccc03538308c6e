// A game in which the player steers a skipping stone across a reservoir.
import site
import ./controls
import ./game
import ./stage { Stage }

const config = site.Config { wasm: ["site/src/picture/shading"] }

view Page() {
  <main class="dark" on.keydown={press(event)} on.keyup={controls.release_key(event)}>
    <Stage/>
    <p id="meters">"{game.play.run.meters()} m"</p>
    match game.phase {
      :ready | :over => <button autofocus on.click={game.throw()}>"Throw"</button>
      :paused => <button autofocus on.click={game.resume()}>"Resume"</button>
      :flying => <button on.click={game.pause()}>"Pause"</button>
    }
  </main>
}

fn press(event: KeyEvent) {
  if event.ctrl or event.meta or event.alt { return }
  if controls.steers(event) {
    controls.hold_key(event)
    if game.phase == :flying { event.prevent_default() }
  } else if event.key == "Escape" and not event.repeat {
    if game.phase == :paused { game.resume() } else { game.pause() }
  }
}
