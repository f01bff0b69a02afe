// The speaker that a browser has.
import browser
import ../rules/listening { Noise }
import ./player { Player, synthesize }
import ./speaker { Cue, Playback, Reading, Speaker }

const lead_in_seconds = 0.6

// The time that the audio thread needs to learn of a new noise, beyond its own buffer.
const notice_seconds = 0.015

// A browser allows sound only after a click or a key press, so this is made when it's first used.
var audio: AudioContext? = none
var current: Player? = none
var playback = Playback.stopped
var is_paused = false

pub data WebSpeaker {}

pub WebSpeaker is Speaker {
  fn begin(self, cues: [Cue], from: Int) -> Bool { start_player(cues, from) }
  fn clock(self) -> Reading { read_clock() else panic("the speaker hasn't begun") }
  fn play(self, noise: Noise) { play_noise(noise) }
  fn cut_short(self, end: Int) { end_noise(end) }

  fn set_paused(self, is_paused: Bool) {
    if is_paused { pause_player() } else { resume_player() }
  }

  fn silence(self) { stop_player() }
}

fn start_player(cues: [Cue], from: Int) -> Bool {
  if @audio is none and window.supports("AudioContext") { @audio = AudioContext() }
  context = @audio else return false
  resume_player()
  stop_player()

  // This can take a slow device a second or two, so the clock is only set afterward.
  recordings = synthesize(cues)
  var next = Player(context, from, context.current_time + lead_in_seconds)
  if cues.any(cue => cue is :bowed(_)) { next.add_echo() }
  for recording in recordings { next.cue(recording) }

  @current = next
  true
}

fn read_clock() -> Reading? {
  (context, playing) = (try @audio, try @current)
  note_playback(context)
  now = playing.now()
  to_the_ear = if context.supports("outputLatency") { context.output_latency } else { 0.0 }
  Reading {
    heard: playing.time_at(now - context.base_latency - to_the_ear),
    soonest: playing.time_at(now + context.base_latency + notice_seconds),
    playback: @playback,
  }
}

fn play_noise(noise: Noise) {
  if edit @current is some(playing) { playing.play(noise) }
}

fn end_noise(time: Int) {
  if edit @current is some(playing) { playing.end_latest(time) }
}

fn stop_player() {
  if @current is some(playing) { playing.stop() }
}

fn pause_player() {
  context = @audio else return
  @is_paused = true
  @playback = :stopped
  if edit @current is some(playing) { playing.pause() }
  suspend(context)
}

fn resume_player() {
  context = @audio else return
  @is_paused = false
  @playback = :stopped
  if edit @current is some(playing) { playing.resume() }
  resume(context)
}

// A browser that's withholding the sound may refuse these two, which just leaves it stopped.
action suspend(context: AudioContext) {
  overlap if running

  await context.suspend() catch _ {}

  // The player may have carried on by now, and this stop mustn't be taken for the browser's.
  note_playback(context)
}

action resume(context: AudioContext) {
  overlap if running

  await context.resume() catch _ {}
}

fn note_playback(context: AudioContext) {
  is_running = context.state == :running and not @is_paused
  @playback = next_playback(@playback, is_running, suspend.running)
}

table next_playback(last: Playback, is_running: Bool, is_stop_wanted: Bool) -> Playback {
  :interrupted | _     | _     => :interrupted
  _            | true  | _     => :running
  :running     | false | false => :interrupted
  _            | false | _     => :stopped
}

// A stop can be over before the clock is next read, and can end during a pause.
task follow_browser {
  run while @audio is not none

  context = @audio else return
  loop {
    _ = await context.next_statechange()
    note_playback(context)
    if @is_paused and context.state == :running { suspend(context) }
  }
}
