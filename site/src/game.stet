// The state of the game, and the ways in which it changes.
import storage
import ./controls
import ./play { Play }
import ./rules/ghosts { Ghosts, read_ghosts }
import ./rules/lake { Lake }
import ./rules/records { Best, Records }
import ./sound
import ./tune { Note }

pub type Phase = ready | flying | paused | over

pub var phase = Phase.ready
pub var lake = Lake.heron
pub var play = Play(Lake.heron)

live saved = storage.slot("records", Records())
pub live records = @saved.value

// These are saved apart from the records, so that a damaged ghost can't cost the player those.
live saved_ghosts = storage.slot("ghosts", Ghosts(), from_text: read_ghosts)

// What the last run had to beat.
pub var best_before = Best {}

// The result comes a moment after the run's end, and the player can hide it to see the rings.
pub live has_result = @play.seconds_since_end > 1.0
pub var is_result_hidden = false

// A run is scored just when it has ended, and under the lake that it was thrown on.
tested claim (@phase == :over) == (@play.run.ending is not none)
tested claim @play.run.water == @lake.water and @play.run.course.gates == @lake.gates

pub fn go_to_beach(chosen: Lake) {
  @lake = chosen
  @play = Play(chosen)
  @phase = :ready
  @is_result_hidden = false
}

pub fn throw() {
  sound.wake()
  if @phase != :ready { go_to_beach(@lake) }
  if @saved_ghosts.value.on(@lake.name) is some(ghost) { @play.chase(ghost) }
  @phase = :flying
}

pub fn pause() {
  if @phase == :flying { @phase = :paused }
}

pub fn resume() {
  sound.wake()
  if @phase == :paused { @phase = :flying }
}

pub fn toggle_result() { @is_result_hidden = not @is_result_hidden }

pub fn advance(seconds: F64) {
  match @phase {
    :ready => @play.wait(seconds)
    :paused => return
    :flying => fly(seconds)
    :over => look_back(seconds)
  }
}

fn fly(seconds: F64) {
  heard = @play.run.touches.size
  @play.advance(seconds, controls.push)
  ending = copy @play.run.ending
  if ending is not none { finish() }

  for touch in @play.run.touches[heard..] {
    sound.splash(touch.arrival.motion.speed)
    sound.play(tune.notes_for_touch(touch))
  }

  if ending is some(how) { sound.play(tune.notes_for_ending(how)) }
}

// Each skip plays its note again as it lights up.
fn look_back(seconds: F64) {
  @play.advance(seconds, controls.push)
  for index, touch in @play.run.touches {
    if touch.is_skip() and 0.0 <= @play.seconds_since_replay(index) < seconds {
      sound.play([Note { ..tune.note_for(touch), volume: 0.07 }])
    }
  }
}

fn finish() {
  @phase = :over
  (name, run) = (@lake.name, copy @play.run)
  @best_before = @saved.change(it => it.add(name, run))
  @saved_ghosts.change(it => it.add(name, run))
}

// A key that's let go in another window is never reported, and nobody is steering meanwhile.
task pause_when_left {
  loop {
    await Window.wait_for(["blur", "visibilitychange"])
    controls.release_all()
    pause()
  }
}
