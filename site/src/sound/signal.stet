// The small parts that every sound here is made from.
import math { tau }

pub const samples_per_ms = 48
pub const sample_rate = 48_000.0

// `start` is in milliseconds.
pub data Sound { start: Int, samples: List<F64> }

pub fn frequency_of(pitch: Int) -> F64 { 440.0 * (F64(pitch - 69) / 12.0).exp2() }

// Rises smoothly from 0 to 1 as `share` does, and stays there.
pub fn ease(share: F64) -> F64 {
  x = share.clamp(0.0, 1.0)
  x * x * (3.0 - 2.0 * x)
}

// Calls `sample_at` with each sample's time in seconds, in order.
pub fn record(length_ms: Int, sample_at: fn(F64) -> F64) -> List<F64> {
  var samples = List<F64>()
  for i in 0..length_ms * samples_per_ms { samples.push(sample_at(F64(i) / sample_rate)) }

  samples
}

// The root of the mean square, which is a fair measure of how loud a sound is.
pub fn level_of(samples: [F64]) -> F64 {
  (samples.sum(sample => sample * sample) / F64(samples.size)).sqrt()
}

// Brings a steady sound to `level`, and then shapes it by `envelope`, which is given seconds.
pub fn shaped(take samples: List<F64>, level: F64, envelope: fn(F64) -> F64) -> List<F64> {
  gain = level / level_of(samples)
  for i in 0..samples.size { samples[i] *= gain * envelope(F64(i) / sample_rate) }

  samples
}

// White noise. Its numbers stay small enough for a browser to work on quickly.
pub data Hiss { seed: Int }

pub fn Hiss.next(edit self) -> F64 {
  @seed = (@seed * 16_807 + 11) % 2_147_483_647
  F64(@seed) / 1_073_741_824.0 - 1.0
}

// A band-pass filter, such as one resonance of a violin's body.
pub type Resonance { gain: F64, pull: F64, drag: F64, first: F64 = 0.0, second: F64 = 0.0 }

pub fn Resonance.new(hertz: F64, sharpness: F64) -> Resonance {
  angle = tau * hertz / sample_rate
  width = angle.sin() / (2.0 * sharpness)
  scale = 1.0 + width
  Resonance { gain: width / scale, pull: 2.0 * angle.cos() / scale, drag: (1.0 - width) / scale }
}

pub fn Resonance.filter(edit self, input: F64) -> F64 {
  output = @gain * input + @first
  @first = @pull * output + @second
  @second = -@gain * input - @drag * output
  output
}

// The wave of a bowed string, or of vocal cords.
pub data Sawtooth { phase: F64 = 0.0 }

// The wave's sharp edge is rounded over two samples, or it would whistle with aliases.
pub fn Sawtooth.next(edit self, hertz: F64) -> F64 {
  step = hertz / sample_rate
  @phase += step
  if @phase >= 1.0 { @phase -= 1.0 }
  after_edge = max(0.0, 1.0 - @phase / step)
  before_edge = max(0.0, 1.0 - (1.0 - @phase) / step)
  2.0 * @phase - 1.0 + after_edge * after_edge - before_edge * before_edge
}
