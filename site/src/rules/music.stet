// What the violinist plays. Every time is in milliseconds from the start of the recital.

// A note rings on in the chapel for this long after the bow has left it.
pub const ring_ms = 100

pub table Loudness | level: Int {
  soft             | 1
  firm             | 2
  strong           | 3
}

// One note of the tune, as someone would hum it. `place` counts the tune's notes from 0, and
// `pitch` is a MIDI number.
pub data Tone { key place: Int, pitch: Int, start: Int, end: Int }

// One stroke of the bow. Melodies repeat, so several notes may share a place in the tune.
pub data Note { place: Int, pitch: Int, key start: Int, end: Int, loudness: Loudness }

// One time through a phrase.
pub data Round { key start: Int, end: Int }

pub data Piece { beat: Int, tune: List<Tone>, notes: List<Note>, rounds: List<Round>, end: Int }

pub fn Note.is_bowed_at(self, time: Int) -> Bool { @start <= time < @end }

pub fn Piece.note_at(self, time: Int) -> Note? {
  @notes.first_where(note => note.is_bowed_at(time))
}

// The round that's being played, counting from 1. The hush before the first round belongs to it.
pub fn Piece.round_at(self, time: Int) -> Int {
  max(1, @rounds.count(round => round.start <= time))
}
