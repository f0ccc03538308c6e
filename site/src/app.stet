// A game in which the player steers a skipping stone across a reservoir.
import icons { Icon }
import site
import ./cards { Paused, Welcome }
import ./chart { Chart }
import ./controls
import ./game
import ./instruments { Instruments, Joystick, Score }
import ./result { Result }
import ./sound
import ./stage { Stage }

const config = site.Config { wasm: ["site/src/picture/shading"] }

// Whatever handlers are added, only these two can write to the storage that holds the records.
claim never uses Storage.set except [game.finish, sound.toggle]

view Page() {
  <main
    class="dark {game.lake.name}"
    on.keydown={press(event)}
    on.keyup={controls.release_key(event)}
  >
    <Stage/>
    if game.phase is :flying | :paused {
      <Score run={game.play.run}/>
      <Instruments run={game.play.run}/>
      <Chart
        run={game.play.run}
        seconds={game.play.water_seconds()}
        ghost={game.play.ghost_spot().map(((place, _)) => place)}
        best_meters={game.records.best_on(game.lake.name).meters}
      />
    }
    <Toolbar/>
    match game.phase {
      :ready => <Welcome/>
      :flying => <Joystick/>
      :paused => <Paused/>
      :over => if game.play.run.ending is some(ending)
          and game.has_result
          and not game.is_result_hidden {
        <Result run={game.play.run} ending={ending}/>
      }
    }
  </main>
}

view Toolbar() {
  <div class="toolbar">
    if game.phase == :flying {
      <button class="icon" aria-label="Pause" on.click={game.pause()}>
        <Icon name={icons.pause}/>
      </button>
    } else if game.has_result {
      label = if game.is_result_hidden { "Show result" } else { "Hide result" }
      <button class="icon" aria-label={label} title={label} on.click={game.toggle_result()}>
        <Icon
          name={
            if game.is_result_hidden { icons.panel_bottom_open } else { icons.panel_bottom_close }
          }
        />
      </button>
    }
    <button class="icon" aria-label="Sound" aria-pressed={sound.is_on} on.click={sound.toggle()}>
      <Icon name={if sound.is_on { icons.volume_2 } else { icons.volume_x }}/>
    </button>
  </div>
}

fn press(event: KeyEvent) {
  if event.ctrl or event.meta or event.alt { return }
  if controls.steers(event) {
    controls.hold_key(event)
    if game.phase == :flying { event.prevent_default() }
  } else if event.key == "Escape" and not event.repeat {
    if game.phase == :paused { game.resume() } else { game.pause() }
  }
}
