// The notes that a run plays. They're all from one pentatonic scale, so any run makes a tune.
import ./outlook { outlook_of }
import ./rules/run { Ending }
import ./rules/touch { Touch }

// A note starts after `delay` seconds, and slides to `bend` times its pitch as it dies away.
pub data Note {
  hertz: F64,
  delay: F64 = 0.0,
  seconds: F64 = 0.9,
  volume: F64 = 0.16,
  bend: F64 = 1.0,
}

const scale = [0, 2, 4, 7, 9]

fn pitch(step: Int) -> F64 {
  220.0 * (F64(12 * (step / 5) + scale[step % 5]) / 12.0).exp2()
}

// The pitch rises as the stone slows, so the player can hear its speed running out.
pub fn note_for(touch: Touch) -> Note {
  Note { hertz: pitch(((19.0 - touch.arrival.motion.speed) * 0.9).to_int_clamped(0, 14)) }
}

pub fn notes_for_touch(touch: Touch) -> List<Note> {
  note = note_for(touch)
  match outlook_of(touch) {
    :clean => [note]
    :lift => [
      note,
      Note { hertz: 1.5 * note.hertz, delay: 0.08 },
      Note { hertz: 2.0 * note.hertz, delay: 0.16 },
    ]
    :rough => [Note { ..note, seconds: 0.22, bend: 0.8 }]
    :stop => [Note { hertz: 130.0, seconds: 0.3, volume: 0.4, bend: 3.0 }]
  }
}

// A sinking is a touch, and has had its sound already.
pub fn notes_for_ending(ending: Ending) -> List<Note> {
  match ending {
    :sank(_) => []
    :hit_boat | :came_back | :ran_aground => [
      Note { hertz: 190.0, seconds: 0.14, volume: 0.4, bend: 0.6 },
    ]
    :crossed =>
      List.filled_by(6, at => Note { hertz: pitch(5 + at), delay: 0.09 * F64(at), seconds: 1.8 })
  }
}

expect [0, 5, 10].map(pitch) == [220.0, 440.0, 880.0] and pitch(3).is_near(329.63, 0.01)
