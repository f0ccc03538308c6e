// The state of the game, and the ways in which it changes.
import ./controls
import ./play { Play }
import ./rules/lake { Lake }

pub type Phase = ready | flying | paused | over

pub var phase = Phase.ready
pub var lake = Lake.heron
pub var play = Play(Lake.heron.water)

pub fn pick_up_stone() {
  @play = Play(@lake.water)
  @phase = :ready
}

pub fn throw() {
  if @phase != :ready { pick_up_stone() }
  @phase = :flying
}

pub fn pause() {
  if @phase == :flying { @phase = :paused }
}

pub fn resume() {
  if @phase == :paused { @phase = :flying }
}

pub fn advance(seconds: F64) {
  match @phase {
    :ready => @play.wait(seconds)
    :paused => return
    :over => @play.advance(seconds, controls.push)
    :flying => {
      @play.advance(seconds, controls.push)
      if @play.run.ending is not none { @phase = :over }
    }
  }
}

// A key that's let go in another window is never reported, and nobody is steering meanwhile.
task pause_when_left {
  loop {
    await Window.wait_for(["blur", "visibilitychange"])
    controls.release_all()
    pause()
  }
}
