// Places sounds on an audio context's clock, to the sample.
import browser
import ../rules/listening { Noise }
import ../rules/music { Note }
import ./noises
import ./signal { Sound, sample_rate }
import ./speaker { Cue }
import ./voices

const rustle_loop_ms = 1900
const echo_share = 0.3

pub type Recording { start: Int, buffer: AudioBuffer }

pub type Player {
  context: BaseAudioContext,
  // Where time 0 falls on the context's clock, in seconds.
  origin: F64,
  input: GainNode,
  output: GainNode,
  // A long rustle would take too long to make when it's wanted, so this one is looped.
  rustle: AudioBuffer,
  cued: List<AudioBufferSourceNode> = [],
  latest_noise: AudioBufferSourceNode? = none,
}

pub fn Player.new(context: BaseAudioContext, origin: F64) -> Player {
  input = GainNode(context)
  output = GainNode(context)
  input.connect(output)
  output.connect(context.destination)
  rustle = buffer_of([noises.paper(:rustle, rustle_loop_ms, 1)])
  Player { context, origin, input, output, rustle }
}

fn buffer_of(channels: [List<F64>], rate: F64 = sample_rate) -> AudioBuffer {
  buffer =
    AudioBuffer(length: channels[0].size, number_of_channels: channels.size, sample_rate: rate)
  for number, samples in channels { buffer.copy_to_channel(samples.map(it => F32(it)), number) }

  buffer
}

pub fn Player.add_echo(self) {
  // A convolver takes only the context's own rate, and an echo sounds much the same at any.
  echo = buffer_of([noises.echo(3), noises.echo(4)], rate: @context.sample_rate)
  chapel = ConvolverNode(@context, buffer: echo)
  share = GainNode(@context, gain: echo_share)
  @input.connect(chapel)
  chapel.connect(share)
  share.connect(@output)
}

// Converts a time on the context's clock to the game's milliseconds.
pub fn Player.time_at(self, seconds: F64) -> Int {
  ((seconds - @origin) * 1000.0).round().to_int_clamped()
}

fn Player.seconds_at(self, time: Int) -> F64 { @origin + F64(time) / 1000.0 }

pub fn synthesize(cues: [Cue]) -> List<Recording> {
  var notes = List<Note>(), sounds = List<Sound>()
  for cue in cues {
    match cue {
      :bowed(note) => notes.push(note)
      :hummed(tone, hummer) => {
        samples = voices.hum(tone.pitch, tone.end - tone.start, hummer)
        sounds.push(Sound { start: tone.start, samples })
      }
      :applause(start, end) => sounds.push(Sound { start, samples: noises.applause(end - start) })
    }
  }

  sounds.append(voices.strokes(notes))
  sounds.map(sound => Recording { start: sound.start, buffer: buffer_of([sound.samples]) })
}

pub fn Player.cue(edit self, recording: Recording) {
  @cued.push(@start_at(recording.start, recording.buffer))
}

pub fn Player.play(edit self, noise: Noise) {
  buffer = match noise.kind {
    :rustle => @rustle
    else => buffer_of([noises.paper(noise.kind, noise.end - noise.start, noise.start)])
  }

  @latest_noise = @start_at(noise.start, buffer, is_looped: true)
  @end_latest(noise.end)
}

fn Player.start_at(
  self,
  time: Int,
  buffer: AudioBuffer,
  is_looped: Bool = false,
) -> AudioBufferSourceNode {
  source = AudioBufferSourceNode(@context, buffer: buffer, loop_value: is_looped)
  source.connect(@input)
  source.start(@seconds_at(time))
  source
}

pub fn Player.end_latest(self, time: Int) {
  if @latest_noise is some(source) { source.stop(@seconds_at(time)) }
}

// A quick fade keeps the sound from ending with a click. Noises already have their ends, which
// stopping them again could put off.
pub fn Player.stop(self) {
  now = @context.current_time
  @output.gain.set_target_at_time(0.0, now, 0.015)
  for source in @cued { source.stop(now + 0.1) }
}
