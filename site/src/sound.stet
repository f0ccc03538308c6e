// Plays notes and splashes, unless the player has turned them off.
import browser
import random
import storage
import ./tune { Note }

live saved = storage.slot("is_sound_on", true)
pub live is_on = @saved.value

var audio: AudioContext? = none

// A browser allows sound only after a click or a key press, so a handler has to call this.
pub action wake() {
  restart if running

  if @audio is none and window.supports("AudioContext") { @audio = AudioContext() }

  // A phone suspends the sound when the page is left. If it won't resume, the game is just silent.
  if @audio is some(context) and context.state != :running {
    await context.resume() catch _ { return }
  }
}

pub fn toggle() { @saved.set(not @is_on) }

pub fn play(notes: [Note]) {
  context = @audio else return
  if not @is_on { return }

  for note in notes {
    start = context.current_time + note.delay
    tone = OscillatorNode(context, type: :sine)
    tone.frequency.set_value_at_time(note.hertz, start)
    tone.frequency.exponential_ramp_to_value_at_time(note.hertz * note.bend, start + note.seconds)
    tone.connect(envelope(context, start, note.seconds, note.volume))
    tone.start(start)
    tone.stop(start + note.seconds)
  }
}

// A burst of noise, which is brighter for a faster stone.
pub fn splash(speed: F64) {
  context = @audio else return
  if not @is_on { return }

  seconds = 0.3
  samples = (seconds * context.sample_rate).to_int_clamped(1, 100_000)
  var rng = random.new(Random.below(1000))
  noise = context.create_buffer(1, samples, context.sample_rate)
  noise.copy_to_channel(Float32Array(List.filled_by(samples, _ => F32(2.0 * rng.float() - 1.0))), 0)
  source = AudioBufferSourceNode(context, buffer: noise)
  filter = BiquadFilterNode(context, type: :bandpass, frequency: 700.0 + 130.0 * speed)
  source.connect(filter)
  filter.connect(envelope(context, context.current_time, seconds, 0.2))
  source.start()
}

// A volume that rises quickly, so that it doesn't click, and then dies away.
fn envelope(context: AudioContext, start: F64, seconds: F64, volume: F64) -> GainNode {
  node = GainNode(context, gain: 0.0)
  node.gain.set_value_at_time(0.0, start)
  node.gain.linear_ramp_to_value_at_time(volume, start + 0.006)
  node.gain.exponential_ramp_to_value_at_time(0.001, start + seconds)
  node.connect(context.destination)
  node
}
