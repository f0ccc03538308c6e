// The state of the game, and the ways in which it changes.
import storage
import ./controls
import ./play { Play }
import ./rules/lake { Lake }
import ./rules/records { Best, Records }

pub type Phase = ready | flying | paused | over

pub var phase = Phase.ready
pub var lake = Lake.heron
pub var play = Play(Lake.heron.water)

live saved = storage.slot("records", Records {})
pub live records = @saved.value

// What the last run had to beat.
pub var best_before = Best {}

pub fn go_to_beach(chosen: Lake) {
  @lake = chosen
  @play = Play(chosen.water)
  @phase = :ready
}

pub fn throw() {
  if @phase != :ready { go_to_beach(@lake) }
  @phase = :flying
}

pub fn pause() {
  if @phase == :flying { @phase = :paused }
}

pub fn resume() {
  if @phase == :paused { @phase = :flying }
}

pub fn advance(seconds: F64) {
  match @phase {
    :ready => @play.wait(seconds)
    :paused => return
    :over => @play.advance(seconds, controls.push)
    :flying => {
      @play.advance(seconds, controls.push)
      if @play.run.ending is not none { finish() }
    }
  }
}

fn finish() {
  @phase = :over
  (name, score) = (@lake.name, Best { meters: @play.run.meters(), skips: @play.run.skips() })
  @best_before = @saved.change(it => it.add(name, score))
}

// A key that's let go in another window is never reported, and nobody is steering meanwhile.
task pause_when_left {
  loop {
    await Window.wait_for(["blur", "visibilitychange"])
    controls.release_all()
    pause()
  }
}
