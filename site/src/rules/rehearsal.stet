// Finds a way through a piece that opens the toffee, turns no heads and loses no note.
import ./listening { Noise, disturbances, humming }
import ./music { Piece }
import ./outcome { judge }
import ./unwrapping { Hold, Unwrapping, Wrapper }

// A plan has to work when all of it is this much early or late. Each peel also gets this long to
// spare, in all, so holds that are cut short soon add up to a wrapped toffee.
pub const leeway_ms = 100

const tap_ms = 60

// How long a plan may keep hold of a stiff wrapper, waiting for cover for its creak.
const longest_wait_beats = 4

pub fn perform(piece: Piece, wrapper: Wrapper, plan: [Hold]) -> Unwrapping {
  var hand = Unwrapping(wrapper, piece.beat)
  for hold in plan { hand = after_hold(hand, hold) }

  hand
}

// The toffee partway through a plan, which may be in the middle of a hold.
pub fn perform_until(piece: Piece, wrapper: Wrapper, plan: [Hold], now: Int) -> Unwrapping {
  var hand = perform(piece, wrapper, plan.filter(hold => hold.to <= now))
  if plan.first_where(hold => hold.from <= now < hold.to) is some(held) {
    _ = hand.press(held.from)
  }

  hand
}

fn after_hold(take hand: Unwrapping, hold: Hold) -> Unwrapping {
  // A hold is either kept as a move, exactly, or changes nothing.
  claim result.grip == :loose
  claim if old hand.grip == :loose {
    result.moves == old hand.moves + [hold] or result == old hand
  }

  _ = hand.press(hold.from)
  _ = hand.let_go(hold.to)
  hand
}

// `hands` has the toffee before the first hold, and after each.
spec fn is_history(hands: [Unwrapping], holds: [Hold]) -> Bool {
  hands.size == holds.size + 1 and every i, hold in holds {
    after_hold(hands[i], hold) returns _ and after_hold(hands[i], hold) == hands[i + 1]
  }
}

// A retake makes the kept moves on a fresh toffee. Whatever else had been pressed, that gives the
// very toffee that you had then, so whatever follows goes as it would have straight through.
pub proof fn kept_moves_restore_the_toffee(
  first: [Unwrapping],
  holds: [Hold],
  again: [Unwrapping],
  kept: [Hold],
) {
  require is_history(first, holds) and is_history(again, kept)
  require first[0] == again[0] and first[0].grip == :loose and first[0].moves.is_empty()
  require kept == first[holds.size].moves
  claim again[kept.size] == first[holds.size]

  if holds.is_empty() { return }
  last = holds.size - 1
  made = first[last].moves.size
  kept_moves_restore_the_toffee(first[..last + 1], holds[..last], again[..made + 1], kept[..made])
}

// The search only proposes a plan. It's the judge of a real recital that accepts it.
pub fn perfect_plan(piece: Piece, wrapper: Wrapper) -> List<Hold>? {
  plan = try finish(piece, Unwrapping(wrapper, piece.beat), 0)
  if judge(piece, perform(piece, wrapper, plan)).is_perfect() { plan } else { none }
}

fn finish(piece: Piece, hand: Unwrapping, free_at: Int) -> List<Hold>? {
  if hand.is_open() { return List<Hold>() }
  for note in piece.notes {
    from = note.start + leeway_ms
    if from < free_at or note.loudness == :soft { continue }
    for to in moments_to_let_go(piece, copy hand, from) {
      hold = Hold { from, to }
      next = after_hold(copy hand, hold)
      if not is_harmless(piece, next.noises(to)) { continue }
      rest = finish(piece, next, max(to + 2 * leeway_ms, next.next_twist_at)) else continue
      return [hold] + rest
    }
  }

  none
}

// The most promising comes first: the soonest that finishes the step, and then the longest that
// doesn't.
fn moments_to_let_go(piece: Piece, take hand: Unwrapping, from: Int) -> List<Int> {
  noise = hand.press(from) else return []
  done_at = if noise.kind == :crackle { from + tap_ms } else { noise.end + leeway_ms }
  var moments = [done_at] + piece.notes.map(note => note.end - leeway_ms)
  if hand.wrapper.is_stiff {
    moments.extend(piece.notes.map(note => note.start + leeway_ms - piece.beat))
  }

  latest = if hand.wrapper.is_stiff { done_at + longest_wait_beats * piece.beat } else { done_at }
  moments.retain(to => from + tap_ms <= to <= latest)
  moments.sorted_by(to => (to < done_at, (to - done_at).abs()))
}

fn is_harmless(piece: Piece, noises: [Noise]) -> Bool {
  blurred = noises.map(noise => {
    Noise { ..noise, start: noise.start - leeway_ms, end: noise.end + leeway_ms }
  })

  disturbances(piece.notes, blurred).is_empty() and humming(piece, blurred).size == piece.tune.size
}
