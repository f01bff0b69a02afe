// Places sounds on an audio context's clock, to the sample.
import browser
import ../rules/listening { Noise, NoiseKind }
import ../rules/music { Note }
import ./noises
import ./signal { Sound, sample_rate }
import ./speaker { Cue }
import ./voices

const rustle_loop_ms = 1900
const echo_share = 0.3

pub type Recording { start: Int, buffer: AudioBuffer }

type PlayedNoise { kind: NoiseKind, end: Int, source: AudioBufferSourceNode }

pub type Player {
  context: BaseAudioContext,
  // Where time 0 falls on the context's clock, in seconds.
  origin: F64,
  input: GainNode,
  output: GainNode,
  // A long rustle would take too long to make when it's wanted, so this one is looped.
  rustle: AudioBuffer,
  cued: List<AudioBufferSourceNode> = [],
  played: List<PlayedNoise> = [],
}

pub fn Player.new(context: BaseAudioContext, origin: F64) -> Player {
  input = GainNode(context)
  output = GainNode(context)
  input.connect(output)
  output.connect(context.destination)
  rustle = buffer_of([noises.paper(:rustle, rustle_loop_ms, 1)])
  Player { context, origin, input, output, rustle }
}

fn buffer_of(channels: [List<F64>], rate: F64 = sample_rate) -> AudioBuffer {
  buffer =
    AudioBuffer(length: channels[0].size, number_of_channels: channels.size, sample_rate: rate)
  for number, samples in channels { buffer.copy_to_channel(samples.map(it => F32(it)), number) }

  buffer
}

pub fn Player.add_echo(self) {
  // A convolver takes only the context's own rate, and an echo sounds much the same at any.
  echo = buffer_of([noises.echo(3), noises.echo(4)], rate: @context.sample_rate)
  chapel = ConvolverNode(@context, buffer: echo)
  share = GainNode(@context, gain: echo_share)
  @input.connect(chapel)
  chapel.connect(share)
  share.connect(@output)
}

// Converts a time on the context's clock to the game's milliseconds.
pub fn Player.time_at(self, seconds: F64) -> Int {
  ((seconds - @origin) * 1000.0).round().to_int_clamped()
}

fn Player.seconds_at(self, time: Int) -> F64 { @origin + F64(time) / 1000.0 }

pub fn synthesize(cues: [Cue]) -> List<Recording> {
  var notes = List<Note>(), sounds = List<Sound>()
  for cue in cues {
    match cue {
      :bowed(note) => notes.push(note)
      :hummed(tone, hummer) => {
        samples = voices.hum(tone.pitch, tone.end - tone.start, hummer)
        sounds.push(Sound { start: tone.start, samples })
      }
      :applause(start, end) => sounds.push(Sound { start, samples: noises.applause(end - start) })
    }
  }

  sounds.append(voices.strokes(notes))
  sounds.map(sound => Recording { start: sound.start, buffer: buffer_of([sound.samples]) })
}

pub fn Player.cue(edit self, recording: Recording) {
  @cued.push(@start_at(recording.start, recording.buffer))
}

pub fn Player.play(edit self, noise: Noise) {
  buffer = match noise.kind {
    :rustle => @rustle
    else => buffer_of([noises.paper(noise.kind, noise.end - noise.start, noise.start)])
  }

  // Noises are judged one at a time, so each takes over from the last of its kind, or a heap of
  // them could drown the note that hides them.
  if @played.find_last_where(it => it.kind == noise.kind) is some(index) {
    @cut_short(index, noise.start)
  }

  source = @start_at(noise.start, buffer, is_looped: true)
  source.stop(@seconds_at(noise.end))
  @played.push(PlayedNoise { kind: noise.kind, end: noise.end, source })
}

fn Player.start_at(
  self,
  time: Int,
  buffer: AudioBuffer,
  is_looped: Bool = false,
) -> AudioBufferSourceNode {
  source = AudioBufferSourceNode(@context, buffer: buffer, loop_value: is_looped)
  source.connect(@input)
  source.start(@seconds_at(time))
  source
}

pub fn Player.end_latest(edit self, time: Int) { @cut_short(@played.size - 1, time) }

fn Player.cut_short(edit self, index: Int, time: Int) {
  end = min(time, @played[index].end)
  @played[index].end = end
  @played[index].source.stop(@seconds_at(end))
}

// A quick fade keeps the sound from ending with a click. Noises already have their ends, which
// stopping them again could put off.
pub fn Player.stop(self) {
  now = @context.current_time
  @output.gain.set_target_at_time(0.0, now, 0.015)
  for source in @cued { source.stop(now + 0.1) }
}
