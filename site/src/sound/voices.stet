// The sounds that carry the tune: the violin, and somebody humming.
import math { tau }
import ../rules/music { Loudness, Note, ring_ms }
import ./signal {
  Hiss, Resonance, Sawtooth, Sound, ease, frequency_of, record, sample_rate, samples_per_ms, shaped,
}

// The bow lands this early, so that a note has swelled past any noise that it hides when it's due.
const swell_ms = 30

pub type Hummer = gran | you

table violin_level(loudness: Loudness) -> F64 {
  :soft   => 0.03
  :firm   => 0.08
  :strong => 0.18
}

pub fn strokes(notes: [Note]) -> List<Sound> {
  var sounds = List<Sound>()
  for i, note in notes {
    start = note.start - swell_ms
    var stroke = Sound { start, samples: violin(note.pitch, note.end - start, note.loudness) }
    if i > 0 and notes[i - 1].pitch == note.pitch {
      delay = least_clashing_delay(sounds[i - 1], stroke, note.pitch)
      stroke.samples = List.filled(delay, 0.0) + stroke.samples[..stroke.samples.size - delay]
    }

    sounds.push(stroke)
  }

  sounds
}

// A repeated note could cancel the ring of the one before, or double it. So it waits for some
// samples, which come to less than one vibration.
fn least_clashing_delay(before: Sound, stroke: Sound, pitch: Int) -> Int {
  period = (sample_rate / frequency_of(pitch)).to_int_clamped()
  gap = (stroke.start - before.start) * samples_per_ms
  delays = List.filled_by(16, i => period * i / 16)
  best = delays.min_by(delay => {
    ring = before.samples[min(gap + delay, before.samples.size)..]
    clash(ring, stroke.samples)
  })

  best else panic("there are delays to choose from")
}

// The most that two sounds add to or take from each other's energy, in any hundredth of a second.
fn clash(one: [F64], other: [F64]) -> F64 {
  var worst = 0.0, sum = 0.0
  for i in 0..min(one.size, other.size) {
    sum += one[i] * other[i]
    if (i + 1) % (10 * samples_per_ms) == 0 {
      worst = max(worst, sum.abs())
      sum = 0.0
    }
  }

  worst
}

// The note holds its level for as long as it's bowed, and has lost little of it by the end of
// its ring, so it really does cover what the rules say that it covers.
fn violin(pitch: Int, length_ms: Int, loudness: Loudness) -> List<F64> {
  fade_ms = 2 * ring_ms
  bowed = F64(length_ms) / 1000.0
  tone = bowed_string(pitch, length_ms + fade_ms, F64(loudness.level) / 3.0)
  shaped(tone, violin_level(loudness), time => {
    faded = max(0.0, time - bowed) * 1000.0 / F64(fade_ms)
    ease(time / 0.04) * (1.0 - ease(faded * faded))
  })
}

// More pressure on the bow gives a brighter tone and a wider vibrato.
fn bowed_string(pitch: Int, length_ms: Int, pressure: F64) -> List<F64> {
  hertz = frequency_of(pitch)
  var string = Sawtooth {}, hair = Hiss { seed: pitch * 977 + length_ms }, waver = 0.0, mellow = 0.0
  var air = Resonance(285.0, 5.0), wood = Resonance(490.0, 4.0), plate = Resonance(1050.0, 7.0)
  var bridge = Resonance(2350.0, 6.0), sheen = Resonance(3250.0, 8.0)
  record(length_ms, time => {
    scrape = hair.next()
    waver += (scrape - waver) * 0.001
    vibrato = (tau * (5.3 + 0.15 * time) * time).sin() * ease((time - 0.08) / 0.35)
    bend = vibrato * (0.005 + 0.004 * pressure) + waver * 0.08 - 0.008 * (1.0 - ease(time / 0.06))
    raw = string.next(hertz * (1.0 + bend)) + scrape * 0.09
    body = 0.12 * raw + air.filter(raw) + wood.filter(raw) + 0.8 * plate.filter(raw)
    edge = 1.5 * bridge.filter(raw) + 1.1 * sheen.filter(raw)
    mellow += (body + edge * pressure - mellow) * 0.4
    mellow
  })
}

// A closed mouth lets out little but the lowest harmonics. The note ends within its own length,
// so the gap that a missing one leaves is really silent.
pub fn hum(pitch: Int, length_ms: Int, hummer: Hummer) -> List<F64> {
  (semitones_down, quaver) = match hummer {
    :gran => (12, 1.0)
    :you => (17, 0.3)
  }

  hertz = frequency_of(pitch - semitones_down)
  var cords = Sawtooth {}, breath = Hiss { seed: pitch }
  var chest = Resonance(hertz * 1.1, 1.2), nose = Resonance(1100.0, 4.0), lips = 0.0
  tone = record(length_ms, time => {
    wobble = 0.011 * quaver * (tau * 5.0 * time).sin() * ease(time / 0.4)
    scoop = 0.035 * (1.0 - ease(time / 0.1))
    raw = cords.next(hertz * (1.0 + wobble - scoop)) + breath.next() * 0.12
    lips += (chest.filter(raw) + 0.25 * nose.filter(raw) - lips) * 0.11
    lips
  })

  length = F64(length_ms) / 1000.0
  shaped(tone, 0.14, time => {
    tremor = 1.0 + 0.1 * quaver * (tau * 4.3 * time).sin()
    ease(time / 0.05) * ease((length - time) / min(0.25, length / 4.0)) * tremor
  })
}
