// Where an evening went wrong, and why.
import ./listening {
  Noise, NoiseKind, disturbances, first_hidden_at, humming, is_clean, is_hidden_at, noticed_at,
}
import ./music { Note, Piece }

pub type Reason = no_cover | ran_over(ms: Int) | early(ms: Int)
pub type Harm = heads_turned(Reason) | note_lost(place: Int)

// `cause` is an index into the evening's noises, which are in the order of their moves.
pub data Slip { time: Int, harm: Harm, cause: Int }

spec fn is_bare(notes: [Note], kind: NoiseKind, from: Int, to: Int) -> Bool {
  every time in from..to { not is_hidden_at(notes, kind, time) }
}

// `time` is the noise's first unhidden moment, and the reason is true of it.
spec fn explains(notes: [Note], noise: Noise, time: Int, reason: Reason) -> Bool {
  noise.start <= time < noise.end
    and not is_hidden_at(notes, noise.kind, time)
    and (every earlier in noise.start..time { is_hidden_at(notes, noise.kind, earlier) })
    and match reason {
      :no_cover => is_bare(notes, noise.kind, noise.start, noise.end)
      :ran_over(ms) => is_hidden_at(notes, noise.kind, noise.start) and time + ms == noise.end
      :early(ms) => any hidden in noise.start..noise.end {
        hidden == time + ms
          and ms > 0
          and is_hidden_at(notes, noise.kind, hidden)
          and is_bare(notes, noise.kind, noise.start, hidden)
      }
    }
}

// No noise covers the note sooner than the slip's does, nor as soon from an earlier move.
spec fn is_first_cover(note: Note, noises: [Noise], slip: Slip) -> Bool {
  noises.get(slip.cause) is some(noise)
    and noise.start <= slip.time < noise.end
    and note.is_bowed_at(slip.time)
    and every index, other in noises {
      every time in other.start..other.end {
        if note.is_bowed_at(time) {
          slip.time < time or (slip.time == time and slip.cause <= index)
        }
      }
    }
}

spec fn is_true(notes: [Note], noises: [Noise], slip: Slip) -> Bool {
  match slip.harm {
    :heads_turned(reason) =>
      noises.get(slip.cause) is some(noise) and explains(notes, noise, slip.time, reason)
    :note_lost(place) => notes.last_where(note => note.place == place) is some(last)
      and is_first_cover(last, noises, slip)
  }
}

spec fn may_precede(one: Slip, next: Slip) -> Bool {
  if one.time != next.time { return one.time < next.time }
  if (one.harm is :heads_turned(_)) != (next.harm is :heads_turned(_)) {
    return one.harm is :heads_turned(_)
  }

  one.cause <= next.cause
}

fn heads_slip(notes: [Note], noise: Noise, cause: Int) -> Slip? {
  claim (result is none) == (noticed_at(notes, noise) is none)
  claim if result is some(slip) {
    slip.cause == cause
      and slip.harm is :heads_turned(reason)
      and explains(notes, noise, slip.time, reason)
  }

  time = try noticed_at(notes, noise)
  reason: Reason = match first_hidden_at(notes, noise) {
    none => :no_cover
    some(hidden) if hidden == noise.start => :ran_over(noise.end - time)
    some(hidden) => :early(hidden - time)
  }

  Slip { time, harm: :heads_turned(reason), cause }
}

// This is for a place in the tune that she doesn't hum.
fn note_slip(notes: [Note], noises: [Noise], place: Int) -> Slip? {
  claim if result is some(slip) {
    slip.harm == :note_lost(place) and is_true(notes, noises, slip)
  }

  claim if notes.last_where(note => note.place == place) is some(note)
      and not is_clean(note, noises) {
    result is not none
  }

  last = try notes.last_where(note => note.place == place)
  var first: Slip? = none
  for cause, noise in noises {
    time = max(noise.start, last.start)
    if not noise.spoils(last) or (first is some(slip) and slip.time <= time) { continue }
    first = Slip { time, harm: :note_lost(place), cause }
  }

  first
}

spec fn is_played_in_full(piece: Piece) -> Bool {
  every place, tone in piece.tune {
    tone.place == place and any note in piece.notes { note.place == place }
  }
}

fn turns_of_heads(notes: [Note], noises: [Noise]) -> List<Slip> {
  claim result.size == noises.count(noise => noticed_at(notes, noise) is not none)
  claim every slip in result {
    slip.harm is :heads_turned(_) and is_true(notes, noises, slip)
  }

  claim every index, noise in noises {
    result.count(slip => slip.harm is :heads_turned(_) and slip.cause == index)
      == (if noticed_at(notes, noise) is none { 0 } else { 1 })
  }

  var found = List<Slip>()
  for cause, noise in noises {
    invariant every index, other in noises {
      found.count(slip => slip.harm is :heads_turned(_) and slip.cause == index)
        == (if index >= cause or noticed_at(notes, other) is none { 0 } else { 1 })
    }

    if heads_slip(notes, noise, cause) is some(slip) { found.push(slip) }
  }

  found
}

fn gaps(piece: Piece, noises: [Noise]) -> List<Slip> {
  claim every slip in result {
    slip.harm is :note_lost(_) and is_true(piece.notes, noises, slip)
  }

  claim if is_played_in_full(piece) {
    result.size == piece.tune.count(tone => not humming(piece, noises).has(tone))
  }

  claim if is_played_in_full(piece) {
    every tone in piece.tune {
      result.count(slip => slip.harm == :note_lost(tone.place))
        == (if humming(piece, noises).has(tone) { 0 } else { 1 })
    }
  }

  hummed = humming(piece, noises)
  var found = List<Slip>()
  for done, tone in piece.tune {
    invariant if is_played_in_full(piece) {
      every other in piece.tune {
        found.count(slip => slip.harm == :note_lost(other.place))
          == (if other.place >= done or hummed.has(other) { 0 } else { 1 })
      }
    }

    if hummed.has(tone) { continue }
    if note_slip(piece.notes, noises, tone.place) is some(slip) { found.push(slip) }
  }

  found
}

pub fn slips(piece: Piece, noises: [Noise]) -> List<Slip> {
  // There's exactly one slip for each turn of heads, and for each gap in the humming.
  claim result.count(slip => slip.harm is :heads_turned(_))
    == disturbances(piece.notes, noises).size
  claim every index, noise in noises {
    result.count(slip => slip.harm is :heads_turned(_) and slip.cause == index)
      == (if noticed_at(piece.notes, noise) is none { 0 } else { 1 })
  }

  claim if is_played_in_full(piece) {
    every tone in piece.tune {
      result.count(slip => slip.harm == :note_lost(tone.place))
        == (if humming(piece, noises).has(tone) { 0 } else { 1 })
    }
  }

  claim if is_played_in_full(piece) {
    result.count(slip => slip.harm is :note_lost(_))
      == piece.tune.count(tone => not humming(piece, noises).has(tone))
  }

  claim every slip in result { is_true(piece.notes, noises, slip) }
  claim every i in 1..result.size { may_precede(result[i - 1], result[i]) }

  (turns, losses) = (turns_of_heads(piece.notes, noises), gaps(piece, noises))
  prove turns.count(slip => slip.harm is :note_lost(_)) == 0
  prove losses.count(slip => slip.harm is :note_lost(_)) == losses.size
  found = turns + losses
  prove every slip in found { is_true(piece.notes, noises, slip) }
  found.sorted_by(slip => (slip.time, slip.harm is :note_lost(_), slip.cause))
}
