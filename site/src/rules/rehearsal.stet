// Finds a way through a piece that opens the toffee, turns no heads and loses no note.
import ./listening { Noise, disturbances, humming }
import ./music { Piece }
import ./outcome { judge }
import ./unwrapping { Unwrapping, Wrapper }

// A plan is meant for human hands, so it has to work when it's this much early or late.
pub const leeway_ms = 100

const tap_ms = 60
const longest_hold_beats = 10

pub data Hold { from: Int, to: Int }

pub fn perform(piece: Piece, wrapper: Wrapper, plan: [Hold]) -> Unwrapping {
  var hand = Unwrapping(wrapper, piece.beat)
  for hold in plan { hand = after_hold(hand, hold) }

  hand
}

fn after_hold(take hand: Unwrapping, hold: Hold) -> Unwrapping {
  _ = hand.press(hold.from)
  _ = hand.let_go(hold.to)
  hand
}

// The search only proposes a plan. It's the judge of a real recital that accepts it.
pub fn perfect_plan(piece: Piece, wrapper: Wrapper) -> List<Hold>? {
  plan = try finish(piece, Unwrapping(wrapper, piece.beat), 0)
  if judge(piece, perform(piece, wrapper, plan)).is_perfect() { plan } else { none }
}

fn finish(piece: Piece, hand: Unwrapping, free_at: Int) -> List<Hold>? {
  if hand.is_open() { return List<Hold>() }
  for note in piece.notes {
    from = note.start + leeway_ms
    if from < free_at or note.loudness == :soft { continue }
    for to in moments_to_let_go(piece, hand, from) {
      hold = Hold { from, to }
      next = after_hold(hand, hold)
      if next == hand or not is_harmless(piece, next.noises(to)) { continue }
      rest = finish(piece, next, max(to + 2 * leeway_ms, next.next_twist_at)) else continue
      return [hold] + rest
    }
  }

  none
}

// The most promising comes first, which is the longest peel or the shortest twist.
fn moments_to_let_go(piece: Piece, hand: Unwrapping, from: Int) -> List<Int> {
  is_twist = hand.step() == :twist
  var moments: List<Int> = [from + tap_ms]
  if not is_twist { moments = piece.notes.map(note => note.end - leeway_ms) }
  if hand.wrapper.is_stiff {
    moments.extend(piece.notes.map(note => note.start + leeway_ms - piece.beat))
  }

  moments.retain(to => from + tap_ms <= to <= from + longest_hold_beats * piece.beat)
  moments.sorted_by(to => if is_twist { to } else { -to })
}

fn is_harmless(piece: Piece, noises: [Noise]) -> Bool {
  blurred = noises.map(noise => {
    Noise { ..noise, start: noise.start - leeway_ms, end: noise.end + leeway_ms }
  })

  disturbances(piece.notes, blurred).is_empty() and humming(piece, blurred).size == piece.tune.size
}
