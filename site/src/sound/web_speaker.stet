// The speaker that a browser has.
import browser
import ../rules/listening { Noise }
import ./player { Player, synthesize }
import ./speaker { Cue, Reading, Speaker }

const lead_in_seconds = 0.6

// The time that the audio thread needs to learn of a new noise, beyond its own buffer.
const notice_seconds = 0.015

// A browser allows sound only after a click or a key press, so this is made when it's first used.
var audio: AudioContext? = none
var current: Player? = none

pub data WebSpeaker {}

pub WebSpeaker is Speaker {
  fn begin(self, cues: [Cue]) -> Bool { start_player(cues) }
  fn clock(self) -> Reading { read_clock() else panic("the speaker hasn't begun") }
  fn play(self, noise: Noise) { play_noise(noise) }
  fn cut_short(self, end: Int) { end_noise(end) }
  fn set_paused(self, is_paused: Bool) { set_suspended(is_paused) }
  fn silence(self) { stop_player() }
}

fn start_player(cues: [Cue]) -> Bool {
  if @audio is none and window.supports("AudioContext") { @audio = AudioContext() }
  context = @audio else return false
  stop_player()
  set_suspended(false)

  // This can take a slow device a second or two, so the clock is only set afterward.
  recordings = synthesize(cues)
  var next = Player(context, context.current_time + lead_in_seconds)
  if cues.any(cue => cue is :bowed(_)) { next.add_echo() }
  for recording in recordings { next.cue(recording) }

  @current = next
  true
}

fn read_clock() -> Reading? {
  (context, playing) = (try @audio, try @current)
  now = context.current_time
  to_the_ear = if context.supports("outputLatency") { context.output_latency } else { 0.0 }
  Reading {
    heard: playing.time_at(now - context.base_latency - to_the_ear),
    soonest: playing.time_at(now + context.base_latency + notice_seconds),
  }
}

fn play_noise(noise: Noise) {
  if edit @current is some(playing) { playing.play(noise) }
}

fn end_noise(time: Int) {
  if edit @current is some(playing) { playing.end_latest(time) }
}

fn stop_player() {
  if @current is some(playing) { playing.stop() }
}

action set_suspended(is_suspended: Bool) {
  overlap if running

  context = @audio else return
  if is_suspended { await context.suspend() } else { await context.resume() }
}
