import ../rules/listening { Noise, NoiseKind, noticed_at }
import ../rules/music { Note }
import ./noises { paper }
import ./signal { level_of, sample_rate, samples_per_ms }

fn part(samples: [F64], from_ms: Int, to_ms: Int) -> [F64] {
  samples[from_ms * samples_per_ms..to_ms * samples_per_ms]
}

// The pitch whose frequency is strongest in a sound.
fn strongest_pitch(samples: [F64]) -> Int? {
  List.filled_by(50, i => 40 + i).max_by(pitch => {
    step = tau * frequency_of(pitch) / sample_rate
    var along = 0.0, across = 0.0
    for i, sample in samples {
      along += sample * (step * F64(i)).cos()
      across += sample * (step * F64(i)).sin()
    }

    along.hypot(across).to_int_clamped()
  })
}

test "a noise is judged to be hidden just when the violin is louder than it" {
  (kind, loudness, pitch) = (each(NoiseKind.all), each(Loudness.all), each(62, 71, 81))
  stroke = violin(pitch, 600, loudness)
  note = Note { place: 0, pitch, start: 0, end: 600, loudness }
  noise_level = level_of(paper(kind, 180, pitch))
  for start in 0..=600 by 100 {
    is_hidden = noticed_at([note], Noise { kind, start, end: start + 100 }) is none
    expect is_hidden == (level_of(part(stroke, start, start + 100)) > noise_level)
  }
}

test "the violin is in tune, Gran hums an octave below it, and you hum lower still" {
  pitch = each(62, 69, 74, 81)
  expect strongest_pitch(part(violin(pitch, 400, :firm), 150, 350)) == pitch
  expect strongest_pitch(part(hum(pitch, 400, :gran), 150, 350)) == pitch - 12
  expect strongest_pitch(part(hum(pitch, 400, :you), 150, 350)) == pitch - 17
  expect frequency_of(69) == 440.0 and frequency_of(81) == 880.0
}

test "paper and humming last no longer than they're asked to" {
  expect paper(each(NoiseKind.all), 160, 1).size == 160 * 48
  expect hum(69, 230, :gran).size == 230 * 48
}

test "a crackle under the strongest stroke doesn't clip" {
  stroke = violin(each(62, 69, 76, 81), 400, :strong)
  for i, sample in paper(:crackle, 180, each(1, 2, 3)) {
    expect (sample + stroke[i + 100 * samples_per_ms]).abs() < 1.0
  }
}
