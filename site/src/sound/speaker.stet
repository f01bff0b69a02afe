// All that the page sounds goes through this port, and the game has no clock but the speaker's.
import ../rules/listening { Noise }
import ../rules/music { Note, Tone }
import ./voices { Hummer }

pub type Cue = bowed(Note) | hummed(Tone, Hummer) | applause(start: Int, end: Int)

// Sound is `stopped` if it's paused or has yet to start. Once the browser has stopped it unasked,
// it's `interrupted` until the next `begin` or `set_paused`, even if it comes back sooner.
pub type Playback = running | stopped | interrupted

// Sound takes a while to reach the ear. `heard` is the moment that's arriving there now, and
// `soonest` is the earliest moment at which a new noise could still be played.
pub data Reading { heard: Int, soonest: Int, playback: Playback }

pub port Speaker {
  // Silences whatever was playing, and sets the clock to a little before `from`. No part of a cue
  // or a noise sounds before then. It returns false if this browser can't make sound.
  begin(cues: [Cue], from: Int) -> Bool
  clock() -> Reading
  play(noise: Noise)

  // Brings the latest noise to an early end.
  cut_short(end: Int)

  // The sound and its clock stay stopped throughout a pause, whatever the browser does.
  set_paused(is_paused: Bool)
  silence()
}
