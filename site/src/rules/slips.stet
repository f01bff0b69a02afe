// Where an evening went wrong, and why.
import ./listening { Noise, first_hidden_at, humming, noticed_at }
import ./music { Note, Piece }

pub type Reason = no_cover | ran_over(ms: Int) | early(ms: Int)
pub type Harm = heads_turned(Reason) | note_lost(place: Int)

// `cause` is an index into the evening's noises, which are in the order of their moves.
pub data Slip { time: Int, harm: Harm, cause: Int }

fn heads_slip(notes: [Note], noise: Noise, cause: Int) -> Slip? {
  time = try noticed_at(notes, noise)
  reason: Reason = match first_hidden_at(notes, noise) {
    none => :no_cover
    some(hidden) if hidden == noise.start => :ran_over(noise.end - time)
    some(hidden) => :early(hidden - time)
  }

  Slip { time, harm: :heads_turned(reason), cause }
}

// This is for a place in the tune that she doesn't hum.
fn note_slip(notes: [Note], noises: [Noise], place: Int) -> Slip? {
  last = try notes.last_where(note => note.place == place)
  var first: Slip? = none
  for cause, noise in noises {
    time = max(noise.start, last.start)
    if not noise.spoils(last) or (first is some(slip) and slip.time <= time) { continue }
    first = Slip { time, harm: :note_lost(place), cause }
  }

  first
}

pub fn slips(piece: Piece, noises: [Noise]) -> List<Slip> {
  var found = List<Slip>()
  for cause, noise in noises {
    if heads_slip(piece.notes, noise, cause) is some(slip) { found.push(slip) }
  }

  hummed = humming(piece, noises)
  for tone in piece.tune {
    if hummed.has(tone) { continue }
    if note_slip(piece.notes, noises, tone.place) is some(slip) { found.push(slip) }
  }

  found.sorted_by(slip => (slip.time, slip.harm is :note_lost(_), slip.cause))
}
