import ../rules/listening { Noise, NoiseKind, noticed_at }
import ../rules/music { Note, Piece }
import ../rules/notation { Playing, compose }
import ../rules/programme { recitals }
import ./noises { paper }
import ./signal { level_of, sample_rate, samples_per_ms }

fn part(samples: [F64], from_ms: Int, to_ms: Int) -> [F64] {
  samples[from_ms * samples_per_ms..to_ms * samples_per_ms]
}

// The pitch whose frequency is strongest in a sound.
fn strongest_pitch(samples: [F64]) -> Int? {
  List.filled_by(50, i => 40 + i).max_by(pitch => {
    step = tau * frequency_of(pitch) / sample_rate
    var along = 0.0, across = 0.0
    for i, sample in samples {
      along += sample * (step * F64(i)).cos()
      across += sample * (step * F64(i)).sin()
    }

    along.hypot(across).to_int_clamped()
  })
}

fn played_pitches() -> List<Int> {
  List.filled_by(128, pitch => pitch).filter(pitch => {
    recitals.any(recital => recital.piece.tune.any(tone => tone.pitch == pitch))
  })
}

fn whole_solo(piece: Piece) -> List<F64> {
  var samples = List.filled((piece.end + 1000) * samples_per_ms, 0.0)
  for stroke in strokes(piece.notes) {
    for i, sample in stroke.samples { samples[stroke.start * samples_per_ms + i] += sample }
  }

  samples
}

test "a noise is judged to be hidden just when the violin is louder than it" {
  (kind, loudness, pitch) = (each(NoiseKind.all), each(Loudness.all), each(played_pitches()))
  stroke = violin(pitch, 600, loudness)
  note = Note { place: 0, pitch, start: 0, end: 600, loudness }
  noise_level = level_of(paper(kind, 180, pitch))
  for start in 0..=600 by 100 {
    is_hidden = noticed_at([note], Noise { kind, start, end: start + 100 }) is none
    expect is_hidden == (level_of(part(stroke, start, start + 100)) > noise_level)
  }
}

// The rules count a note as cover from its very start, though it needs a moment to swell.
test "a note is louder than the noise that it hides within 30 ms" {
  (kind, pitch) = (each(NoiseKind.all), each(played_pitches()))
  stroke = violin(pitch, each(230, 2100), kind.cover)
  expect level_of(part(stroke, 30, 40)) > level_of(paper(kind, 180, pitch))
}

// One note's ring overlaps the next, and at the same pitch the two can partly cancel.
test "in each whole solo, every tenth of a second that hides a noise is louder than it" {
  set_time_limit(120s)
  piece = recitals[each(0..recitals.size)].piece
  solo = whole_solo(piece)
  for kind in NoiseKind.all {
    noise_level = level_of(paper(kind, 180, 1))
    for start in 0..piece.end by 10 {
      end = start + 100
      is_louder = level_of(part(solo, start, end)) > noise_level
      if noticed_at(piece.notes, Noise { kind, start, end }) is none {
        expect is_louder
      } else if not piece.notes.any(note => is_changing(note, start, end)) {
        expect not is_louder
      }
    }
  }
}

test "in each whole solo, every hundredth of a second that hides a noise is louder than it" {
  set_time_limit(120s)
  expect_real_cover(recitals[each(0..recitals.size)].piece)
}

test "a repeated note gives real cover, at any pitch and pace" {
  set_time_limit(120s)
  (name, bowing) = (each("G4", "A4", "B4", "C5", "D5", "E5", "A5"), each("ooo", "OOO", "Oo."))
  expect_real_cover(
    compose(each(460, 620, 850), ["{name}:3 {name} {name}:2"], [Playing { bowing }])
  )
}

fn expect_real_cover(piece: Piece) {
  solo = whole_solo(piece)
  for kind in NoiseKind.all {
    noise_level = level_of(paper(kind, 180, 1))
    for start in 0..piece.end + ring_ms by 5 {
      end = start + 10
      if noticed_at(piece.notes, Noise { kind, start, end }) is none {
        expect level_of(part(solo, start, end)) > noise_level
      }
    }
  }
}

test "the violin is louder than a rustle that it hides as a firm note begins" {
  expect level_of(part(whole_solo(recitals[0].piece), 22_840, 22_850))
    > level_of(paper(:rustle, 180, 1))
}

test "the violin is louder than a rustle that it hides where Greensleeves repeats a note" {
  expect level_of(part(whole_solo(recitals[2].piece), 10_390, 10_430))
    > level_of(paper(:rustle, 180, 1))
}

// Whether the note is swelling or fading between these times.
fn is_changing(note: Note, start: Int, end: Int) -> Bool {
  (note.start - 30 < end and start < note.start) or (note.end < end and start < note.end + 200)
}

test "the violin is in tune, Gran hums an octave below it, and you hum lower still" {
  pitch = each(played_pitches())
  expect strongest_pitch(part(violin(pitch, 400, :firm), 150, 350)) == pitch
  expect strongest_pitch(part(hum(pitch, 400, :gran), 150, 350)) == pitch - 12
  expect strongest_pitch(part(hum(pitch, 400, :you), 150, 350)) == pitch - 17
  expect frequency_of(69) == 440.0 and frequency_of(81) == 880.0
}

test "paper and humming last no longer than they're asked to" {
  expect paper(each(NoiseKind.all), 160, 1).size == 160 * 48
  expect hum(69, 230, :gran).size == 230 * 48
}

test "a crackle under the strongest stroke doesn't clip" {
  stroke = violin(each(62, 69, 76, 81), 400, :strong)
  for i, sample in paper(:crackle, 180, each(1, 2, 3)) {
    expect (sample + stroke[i + 100 * samples_per_ms]).abs() < 1.0
  }
}
