// Who hears what. The audience hears any noise that the violin doesn't hide, and the listener
// keeps each note of the tune that she has heard, even once, with no noise over it.
import ./music { Loudness, Note, Piece, Tone, ring_ms }

// `cover` is the softest bowing that hides the noise.
pub table NoiseKind | cover: Loudness {
  crackle           | :strong
  rustle            | :firm
  creak             | :firm
}

// A noise sounds from `start` until just before `end`.
pub data Noise { kind: NoiseKind, start: Int, end: Int }

fn hides(note: Note, kind: NoiseKind, time: Int) -> Bool {
  // Nothing hides in a silence or under a soft note, and a crackle needs a strong one.
  claim if result {
    note.start <= time < note.end + ring_ms and note.loudness != :soft
  }

  claim if result and kind == :crackle { note.loudness == :strong }

  spec is_sounding = note.start <= time < note.end + ring_ms
  claim if is_sounding and note.loudness == :strong { result }
  claim if is_sounding and note.loudness == :firm and kind != :crackle { result }

  note.start <= time < note.end + ring_ms and note.loudness.level >= kind.cover.level
}

pub spec fn is_hidden_at(notes: [Note], kind: NoiseKind, time: Int) -> Bool {
  any note in notes { hides(note, kind, time) }
}

// The moment at which this noise turns heads, or none if it's hidden from start to end.
pub fn noticed_at(notes: [Note], noise: Noise) -> Int? {
  claim if result is some(moment) {
    noise.start <= moment < noise.end and not is_hidden_at(notes, noise.kind, moment)
  }

  claim every time in noise.start..(result else noise.end) { is_hidden_at(notes, noise.kind, time) }

  var hidden_until = noise.start
  while hidden_until < noise.end {
    cover =
      notes.first_where(note => hides(note, noise.kind, hidden_until)) else return hidden_until
    hidden_until = cover.end + ring_ms
  }

  none
}

// The first moment at which this noise is hidden, or none if it never is.
pub fn first_hidden_at(notes: [Note], noise: Noise) -> Int? {
  claim if result is some(moment) {
    noise.start <= moment < noise.end and is_hidden_at(notes, noise.kind, moment)
  }

  claim every time in noise.start..(result else noise.end) {
    not is_hidden_at(notes, noise.kind, time)
  }

  var first = noise.end
  for note in notes {
    time = max(noise.start, note.start)
    if hides(note, noise.kind, time) { first = min(first, time) }
  }

  if first < noise.end { first } else { none }
}

// The moments at which heads turn, one for each noise that's noticed.
pub fn disturbances(notes: [Note], noises: [Noise]) -> List<Int> {
  claim result.is_empty() == every noise in noises {
    every time in noise.start..noise.end { is_hidden_at(notes, noise.kind, time) }
  }

  claim result.size == noises.count(noise => noticed_at(notes, noise) is not none)

  noises.filter_map(noise => noticed_at(notes, noise))
}

pub fn Noise.spoils(self, note: Note) -> Bool {
  claim result == any time in @start..@end { note.is_bowed_at(time) }

  max(@start, note.start) < min(@end, note.end)
}

pub fn is_clean(note: Note, noises: [Noise]) -> Bool {
  claim result == every noise in noises {
    every time in noise.start..noise.end { not note.is_bowed_at(time) }
  }

  not noises.any(noise => noise.spoils(note))
}

// Whether this place in the tune has been heard cleanly by the time `now`.
pub fn is_heard(place: Int, notes: [Note], noises: [Noise], now: Int) -> Bool {
  notes.any(note => note.place == place and note.end <= now and is_clean(note, noises))
}

// What's hummed on the way home. Each tone keeps its time, so one that's missing leaves a gap.
pub fn humming(piece: Piece, noises: [Noise]) -> List<Tone> {
  claim every tone in result { piece.tune.has(tone) }
  claim every tone in piece.tune {
    result.has(tone)
      == any note in piece.notes { note.place == tone.place and is_clean(note, noises) }
  }

  // They come in the tune's order, and none is hummed twice.
  claim result == piece.tune.filter(tone => result.has(tone))

  piece.tune.filter(tone => is_heard(tone.place, piece.notes, noises, Int.max_value()))
}

// Whether covering this note would lose it for good, after the noises that have been made so far.
pub fn is_last_chance(note: Note, notes: [Note], noises: [Noise]) -> Bool {
  claim if notes.has(note) {
    result == every other in notes {
      if other.place == note.place { is_clean(other, noises) == (other == note) }
    }
  }

  is_clean(note, noises)
    and not notes.any(
      other => other != note and other.place == note.place and is_clean(other, noises)
    )
}

// A heart is never a false alarm: the note would have been hummed, and covering it loses it.
pub proof fn covering_a_heart_loses_it(
  piece: Piece,
  noises: [Noise],
  next: Noise,
  after: [Noise],
  note: Note,
  tone: Tone,
) {
  require after == noises + [next]
  require piece.notes.has(note) and piece.tune.has(tone) and note.place == tone.place
  require is_last_chance(note, piece.notes, noises) and next.spoils(note)
  claim humming(piece, noises).has(tone) and not humming(piece, after).has(tone)
}

// Nor is a heart ever missing: a noise that covers only a note without one loses nothing.
pub proof fn a_note_with_no_heart_is_spare(
  piece: Piece,
  noises: [Noise],
  next: Noise,
  after: [Noise],
  note: Note,
) {
  require after == noises + [next]
  require not is_last_chance(note, piece.notes, noises)
  require every other in piece.notes { other == note or not next.spoils(other) }
  claim every tone in humming(piece, noises) { humming(piece, after).has(tone) }
}

// There's no free cover. A noise that's longer than a note's ring turns heads or costs a note.
pub proof fn hiding_costs_a_note(notes: [Note], noise: Noise) {
  require noise.end - noise.start > ring_ms
  require every note in notes { note.start < note.end }
  claim noticed_at(notes, noise) is not none or any note in notes { noise.spoils(note) }

  if noticed_at(notes, noise) is none {
    // Whichever note hides this moment was still being bowed after the noise began.
    prove is_hidden_at(notes, noise.kind, noise.start + ring_ms)
  }
}
