// Finds a perfect way through a recital with its own toffee: one that opens the toffee, turns no
// heads and loses no note. fitting.stet would find one too, but with other moves, so using it here
// would change the seven demonstrations.
import ./leeway { leeway_ms, widened }
import ./listening { Noise, disturbances, humming }
import ./music { Piece }
import ./outcome { judge }
import ./performing { after_hold, perform }
import ./unwrapping { Hold, Unwrapping, Wrapper }

const tap_ms = 60

// How long a plan may keep hold of a stiff wrapper, waiting for cover for its creak.
const longest_wait_beats = 4

// The search only proposes a plan. It's the judge of a real recital that accepts it.
pub fn own_toffee_plan(piece: Piece, wrapper: Wrapper) -> List<Hold>? {
  plan = try finish(piece, Unwrapping(wrapper, piece.beat), 0)
  if judge(piece, perform(piece, wrapper, plan)).is_perfect() { plan } else { none }
}

fn finish(piece: Piece, hand: Unwrapping, free_at: Int) -> List<Hold>? {
  if hand.is_open() { return List<Hold>() }
  for note in piece.notes {
    from = note.start + leeway_ms
    if from < free_at or note.loudness == :soft { continue }
    for to in moments_to_let_go(piece, copy hand, from) {
      hold = Hold { from, to }
      next = after_hold(copy hand, hold)
      if not is_harmless(piece, next.noises(to)) { continue }
      rest = finish(piece, next, max(to + 2 * leeway_ms, next.next_twist_at)) else continue
      return [hold] + rest
    }
  }

  none
}

// The most promising comes first: the soonest that finishes the step, and then the longest that
// doesn't.
fn moments_to_let_go(piece: Piece, take hand: Unwrapping, from: Int) -> List<Int> {
  noise = hand.press(from) else return []
  done_at = if noise.kind == :crackle { from + tap_ms } else { noise.end + leeway_ms }
  var moments = [done_at] + piece.notes.map(note => note.end - leeway_ms)
  if hand.wrapper.is_stiff {
    moments.extend(piece.notes.map(note => note.start + leeway_ms - piece.beat))
  }

  latest = if hand.wrapper.is_stiff { done_at + longest_wait_beats * piece.beat } else { done_at }
  moments.retain(to => from + tap_ms <= to <= latest)
  moments.sorted_by(to => (to < done_at, (to - done_at).abs()))
}

fn is_harmless(piece: Piece, noises: [Noise]) -> Bool {
  blurred = widened(noises, leeway_ms)
  disturbances(piece.notes, blurred).is_empty() and humming(piece, blurred).size == piece.tune.size
}
