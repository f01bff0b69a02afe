// Makes a list of holds on a fresh toffee, as a search, a demonstration or a retake does.
import ./music { Piece }
import ./unwrapping { Hold, Unwrapping, Wrapper }

pub fn perform(piece: Piece, wrapper: Wrapper, plan: [Hold]) -> Unwrapping {
  var hand = Unwrapping(wrapper, piece.beat)
  for hold in plan { hand = after_hold(hand, hold) }

  hand
}

// The toffee partway through a plan, which may be in the middle of a hold.
pub fn perform_until(piece: Piece, wrapper: Wrapper, plan: [Hold], now: Int) -> Unwrapping {
  var hand = perform(piece, wrapper, plan.filter(hold => hold.to <= now))
  if plan.first_where(hold => hold.from <= now < hold.to) is some(held) {
    _ = hand.press(held.from)
  }

  hand
}

pub fn after_hold(take hand: Unwrapping, hold: Hold) -> Unwrapping {
  // A hold is either kept as a move, exactly, or changes nothing.
  claim result.grip == :loose
  claim if old hand.grip == :loose {
    result.moves == old hand.moves + [hold] or result == old hand
  }

  _ = hand.press(hold.from)
  _ = hand.let_go(hold.to)
  hand
}

// `hands` has the toffee before the first hold, and after each.
spec fn is_history(hands: [Unwrapping], holds: [Hold]) -> Bool {
  hands.size == holds.size + 1 and every i, hold in holds {
    after_hold(hands[i], hold) returns _ and after_hold(hands[i], hold) == hands[i + 1]
  }
}

// A retake makes the kept moves on a fresh toffee. Whatever else had been pressed, that gives the
// very toffee that you had then, so whatever follows goes as it would have straight through.
pub proof fn kept_moves_restore_the_toffee(
  first: [Unwrapping],
  holds: [Hold],
  again: [Unwrapping],
  kept: [Hold],
) {
  require is_history(first, holds) and is_history(again, kept)
  require first[0] == again[0] and first[0].grip == :loose and first[0].moves.is_empty()
  require kept == first[holds.size].moves
  claim again[kept.size] == first[holds.size]

  if holds.is_empty() { return }
  last = holds.size - 1
  made = first[last].moves.size
  kept_moves_restore_the_toffee(first[..last + 1], holds[..last], again[..made + 1], kept[..made])
}
