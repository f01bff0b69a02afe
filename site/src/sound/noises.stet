// The sounds that have no pitch: paper, clapping hands and the chapel's echo.
import ../rules/listening { NoiseKind }
import ./signal { Hiss, Resonance, Sawtooth, ease, record, sample_rate, shaped }

// Each is quieter than the bowing that hides it, and louder than any that doesn't.
table paper_level(kind: NoiseKind) -> F64 {
  :crackle          => 0.11
  :rustle or :creak => 0.05
}

pub fn paper(kind: NoiseKind, length_ms: Int, seed: Int) -> List<F64> {
  texture = match kind {
    :crackle => snaps(length_ms, 170.0, 0.003, 3400.0, seed)
    :rustle => snaps(length_ms, 420.0, 0.002, 4800.0, seed)
    :creak => creaking(length_ms, seed)
  }

  length = F64(length_ms) / 1000.0
  shaped(texture, paper_level(kind), time => ease(min(time, length - time) / 0.004))
}

// Many tiny bursts of noise, at random moments, each of which dies away in `decay` seconds.
fn snaps(length_ms: Int, per_second: F64, decay: F64, hertz: F64, seed: Int) -> List<F64> {
  var hiss = Hiss { seed }, tone = Resonance(hertz, 0.9), burst = 1.0
  fading = (-1.0 / (decay * sample_rate)).exp()
  record(length_ms, _ => {
    is_snap = hiss.next().abs() < per_second / sample_rate
    burst = if is_snap { 0.65 + 0.35 * hiss.next() } else { burst * fading }
    tone.filter(hiss.next() * (burst + 0.06))
  })
}

// A crease sticks and slips, faster and faster as it gives.
fn creaking(length_ms: Int, seed: Int) -> List<F64> {
  var hiss = Hiss { seed }, crease = Sawtooth {}
  var low = Resonance(1350.0, 12.0), high = Resonance(2900.0, 14.0)
  record(length_ms, time => {
    slip = crease.next((55.0 + 600.0 * time) * (1.0 + 0.9 * hiss.next()))
    low.filter(slip) + 1.6 * high.filter(slip)
  })
}

pub fn applause(length_ms: Int) -> List<F64> {
  length = F64(length_ms) / 1000.0
  claps = snaps(length_ms, 55.0, 0.009, 1300.0, 5)
  shaped(claps, 0.05, time => ease(time / 0.5) * ease((length - time) / 1.5))
}

// The rules leave the echo out, so it has to be too faint to change what covers what. A note's own
// echo can partly cancel it, so run slow/cover.mjs if you change this, or the echo's seeds.
const echo_gain = 0.001

// What the chapel gives back after a single click. Stone soaks up the high sounds first.
pub fn echo(seed: Int, rate: F64) -> List<F64> {
  var hiss = Hiss { seed }, dulled = 0.0
  reflections = record(1600, time => {
    dulled += (hiss.next() - dulled) * 0.5 / (1.0 + 5.0 * time)
    echo_gain * dulled * ease((time - 0.015) / 0.02) * (-4.2 * time).exp()
  })

  at_rate(reflections, rate)
}

// Each reflection keeps its time and strength, by being shared between the two nearest samples. So
// a note has the same echo at any rate.
fn at_rate(reflections: [F64], rate: F64) -> List<F64> {
  step = rate / sample_rate
  var samples = List.filled((F64(reflections.size) * step).to_int_clamped() + 2, 0.0)
  for i, reflection in reflections {
    place = F64(i) * step
    (index, share) = (place.to_int_clamped(), place - place.floor())
    samples[index] += reflection * (1.0 - share)
    samples[index + 1] += reflection * share
  }

  samples
}
