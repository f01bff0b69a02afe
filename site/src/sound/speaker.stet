// All that the page sounds goes through this port, and the game has no clock but the speaker's.
import ../rules/listening { Noise }
import ../rules/music { Note, Tone }
import ./voices { Hummer }

pub type Cue = bowed(Note) | hummed(Tone, Hummer) | applause(start: Int, end: Int)

// Sound takes a while to reach the ear. `heard` is the moment that's arriving there now, and
// `soonest` is the earliest moment at which a new noise could still be played.
pub data Reading { heard: Int, soonest: Int }

pub port Speaker {
  // Silences whatever was playing, and sets the clock to a little before 0. It returns false if
  // this browser can't make sound.
  begin(cues: [Cue]) -> Bool
  clock() -> Reading
  play(noise: Noise)

  // Brings the latest noise to an early end.
  cut_short(end: Int)

  // The clock stops while the sound is paused.
  set_paused(is_paused: Bool)
  silence()
}
