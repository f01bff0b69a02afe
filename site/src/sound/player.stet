// Places sounds on an audio context's clock, to the sample.
import browser
import ../rules/listening { Noise, NoiseKind }
import ../rules/music { Note }
import ./noises
import ./signal { Sound, sample_rate }
import ./speaker { Cue }
import ./voices

const rustle_loop_ms = 1900

pub type Recording { start: Int, buffer: AudioBuffer }

type CuedSound { start: Int, source: AudioBufferSourceNode }
type PlayedNoise { kind: NoiseKind, start: Int, end: Int, source: AudioBufferSourceNode }

pub type Player {
  context: BaseAudioContext,
  // Where time 0 falls on the context's clock, in seconds.
  origin: F64,
  // Nothing sounds before this time.
  from: Int,
  paused_at: F64? = none,
  input: GainNode,
  output: GainNode,
  // A long rustle would take too long to make when it's wanted, so this one is looped.
  rustle: AudioBuffer,
  cued: List<CuedSound> = [],
  played: List<PlayedNoise> = [],
}

// The time `from` falls at `seconds` on the context's clock.
pub fn Player.new(context: BaseAudioContext, from: Int, seconds: F64) -> Player {
  input = GainNode(context)
  output = GainNode(context)
  input.connect(output)
  output.connect(context.destination)
  rustle = buffer_of([noises.paper(:rustle, rustle_loop_ms, 1)])
  Player { context, origin: seconds - F64(from) / 1000.0, from, input, output, rustle }
}

fn buffer_of(channels: [List<F64>], rate: F64 = sample_rate) -> AudioBuffer {
  buffer =
    AudioBuffer(length: channels[0].size, number_of_channels: channels.size, sample_rate: rate)
  for number, samples in channels { buffer.copy_to_channel(samples.map(it => F32(it)), number) }

  buffer
}

pub fn Player.add_echo(self) {
  // A convolver takes only the context's own rate, and would otherwise choose its own loudness.
  rate = @context.sample_rate
  echo = buffer_of([noises.echo(2, rate), noises.echo(8, rate)], rate: rate)
  chapel = ConvolverNode(@context, buffer: echo, disable_normalization: true)
  @input.connect(chapel)
  chapel.connect(@output)
}

// The context's clock, except that it stands still during a pause.
pub fn Player.now(self) -> F64 { @paused_at else @context.current_time }

// Converts a time on the context's clock to the game's milliseconds.
pub fn Player.time_at(self, seconds: F64) -> Int {
  ((seconds - @origin) * 1000.0).round().to_int_clamped()
}

fn Player.seconds_at(self, time: Int) -> F64 { @origin + F64(time) / 1000.0 }

pub fn synthesize(cues: [Cue]) -> List<Recording> {
  var notes = List<Note>(), sounds = List<Sound>()
  for cue in cues {
    match cue {
      :bowed(note) => notes.push(note)
      :hummed(tone, hummer) => {
        samples = voices.hum(tone.pitch, tone.end - tone.start, hummer)
        sounds.push(Sound { start: tone.start, samples })
      }
      :applause(start, end) => sounds.push(Sound { start, samples: noises.applause(end - start) })
    }
  }

  sounds.append(voices.strokes(notes))
  sounds.map(sound => Recording { start: sound.start, buffer: buffer_of([sound.samples]) })
}

pub fn Player.cue(edit self, recording: Recording) {
  source = @start_at(recording.start, recording.buffer)
  @cued.push(CuedSound { start: recording.start, source })
}

pub fn Player.play(edit self, noise: Noise) {
  // Making all of a retake's bygone noises could hold up its start. A rustle is ready made, and has
  // to be here for `end_latest`.
  if noise.end <= @from and noise.kind != :rustle { return }

  buffer = match noise.kind {
    :rustle => @rustle
    else => buffer_of([noises.paper(noise.kind, noise.end - noise.start, noise.start)])
  }

  // Noises are judged one at a time, so each takes over from the last of its kind, or a heap of
  // them could drown the note that hides them.
  if @played.find_last_where(it => it.kind == noise.kind) is some(index) {
    @cut_short(index, noise.start)
  }

  source = @start_at(noise.start, buffer, is_looped: true)
  source.stop(@seconds_at(noise.end))
  @played.push(PlayedNoise { kind: noise.kind, start: noise.start, end: noise.end, source })
}

// A sound that's due before it may start is joined partway through.
fn Player.start_at(
  self,
  time: Int,
  buffer: AudioBuffer,
  is_looped: Bool = false,
  not_before: F64 = 0.0,
) -> AudioBufferSourceNode {
  start = max(not_before, @seconds_at(max(time, @from)))
  elapsed = start - @seconds_at(time)
  source = AudioBufferSourceNode(@context, buffer: buffer, loop_value: is_looped)
  source.connect(@input)
  source.start(start, if is_looped { elapsed % buffer.duration } else { elapsed })
  source
}

pub fn Player.end_latest(edit self, time: Int) { @cut_short(@played.size - 1, time) }

fn Player.cut_short(edit self, index: Int, time: Int) {
  end = min(time, @played[index].end)
  @played[index].end = end
  @played[index].source.stop(@seconds_at(end))
}

// A browser can start the context again during a pause, and the page only hears of that afterward.
// So a pause is muted, and whatever time slips by is made up when it ends.
pub fn Player.pause(edit self) {
  @paused_at = @now()
  @output.gain.set_value_at_time(0.0, @now())
}

pub fn Player.resume(edit self) {
  paused_at = @paused_at.take() else return
  now = @context.current_time
  @output.gain.set_value_at_time(1.0, now)
  if now == paused_at { return }

  @origin += now - paused_at
  for index, sound in copy @cued {
    @cued[index].source = @restart(sound.source, sound.start, now)
  }

  for index, noise in copy @played {
    end = @seconds_at(noise.end)
    if end <= now { continue }
    @played[index].source = @restart(noise.source, noise.start, now)
    @played[index].source.stop(end)
  }
}

// A source can't be moved once it's started, so a new one takes over, partway through if need be.
fn Player.restart(
  self,
  stale: AudioBufferSourceNode,
  time: Int,
  now: F64,
) -> AudioBufferSourceNode {
  stale.stop(now)
  buffer = stale.buffer else panic("every source has a buffer")
  @start_at(time, buffer, is_looped: stale.loop, not_before: now)
}

// A quick fade keeps the sound from ending with a click. Noises already have their ends, which
// stopping them again could put off.
pub fn Player.stop(self) {
  now = @context.current_time
  @output.gain.set_target_at_time(0.0, now, 0.015)
  for sound in @cued { sound.source.stop(now + 0.1) }
}
