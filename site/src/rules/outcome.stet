// How a recital went.
import ./listening { disturbances, humming, is_clean, is_hidden_at, noticed_at }
import ./music { Piece, Tone }
import ./unwrapping { Unwrapping, peeling_for, peeling_in }

pub data Outcome { is_unwrapped: Bool, times_noticed: Size, hummed: List<Tone>, notes_lost: Int }

pub fn judge(piece: Piece, hand: Unwrapping) -> Outcome {
  spec made = hand.noises(piece.end)
  claim result.is_unwrapped == (hand.step() is none)

  // No toffee comes out for less noise than its wrapper takes.
  claim if result.is_unwrapped {
    made.count(noise => noise.kind == :crackle) == hand.wrapper.steps.count(step => step == :twist)
      and made.sum(peeling_in) == hand.wrapper.steps.sum(peeling_for)
  }

  claim result.times_noticed == made.count(noise => noticed_at(piece.notes, noise) is not none)
  claim (result.times_noticed == 0) == every noise in made {
    every time in noise.start..noise.end { is_hidden_at(piece.notes, noise.kind, time) }
  }

  claim result.hummed == piece.tune.filter(tone => {
    any note in piece.notes { note.place == tone.place and is_clean(note, made) }
  })

  claim result.notes_lost == piece.tune.count(tone => not result.hummed.has(tone))

  noises = hand.noises(piece.end)
  hummed = humming(piece, noises)
  Outcome {
    is_unwrapped: hand.is_open(),
    times_noticed: disturbances(piece.notes, noises).size,
    notes_lost: piece.tune.size - hummed.size,
    hummed,
  }
}

pub fn Outcome.is_perfect(self) -> Bool {
  @is_unwrapped and @times_noticed == 0 and @notes_lost == 0
}

pub proof fn perfect_means_all_three_aims(piece: Piece, hand: Unwrapping) {
  spec made = hand.noises(piece.end)
  claim judge(piece, hand).is_perfect()
    == (hand.is_open()
      and disturbances(piece.notes, made).is_empty()
      and humming(piece, made) == piece.tune)
}
