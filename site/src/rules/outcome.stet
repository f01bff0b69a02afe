// How a recital went.
import ./listening { disturbances, humming }
import ./music { Piece, Tone }
import ./unwrapping { Unwrapping }

pub data Outcome { is_unwrapped: Bool, times_noticed: Size, hummed: List<Tone>, notes_lost: Int }

pub fn judge(piece: Piece, hand: Unwrapping) -> Outcome {
  noises = hand.noises(piece.end)
  hummed = humming(piece, noises)
  Outcome {
    is_unwrapped: hand.is_open(),
    times_noticed: disturbances(piece.notes, noises).size,
    notes_lost: piece.tune.size - hummed.size,
    hummed,
  }
}

pub fn Outcome.is_perfect(self) -> Bool {
  @is_unwrapped and @times_noticed == 0 and @notes_lost == 0
}
