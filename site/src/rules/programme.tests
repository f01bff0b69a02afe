import ./listening { Noise, disturbances, humming }
import ./outcome { judge }
import ./rehearsal { Hold, perfect_plan, perform }
import ./unwrapping { Unwrapping }

fn plan_for(recital: Recital) -> List<Hold> {
  perfect_plan(recital.piece, recital.wrapper) else panic("no plan for {recital.title}")
}

fn expect_perfect(recital: Recital, plan: [Hold]) {
  outcome = judge(recital.piece, perform(recital.piece, recital.wrapper, plan))
  expect outcome.is_unwrapped and outcome.times_noticed == 0
  expect outcome.hummed == recital.piece.tune
}

fn moved(hold: Hold, press_by: Int, release_by: Int) -> Hold {
  Hold { from: hold.from + press_by, to: hold.to + release_by }
}

test "every recital can be perfect, even if its whole plan is a tenth of a second early or late" {
  for recital in recitals {
    plan = plan_for(recital)
    for shift in -100..=100 {
      expect_perfect(recital, plan.map(hold => moved(hold, shift, shift)))
    }
  }
}

// A plan gives each peel 100 ms to spare, and the longest spreads that over six holds.
type Slip = Int where -8 <= it <= 8

test "a plan survives every hold being a little short, or a little long, at both ends" {
  (recital, slip) = (recitals[each(0..recitals.size)], each(-8, 8))
  expect_perfect(recital, plan_for(recital).map(hold => moved(hold, slip, -slip)))
}

test "a plan survives a small slip in each of its moves" (slips: List<(Slip, Slip)>) {
  for recital in recitals {
    var plan = plan_for(recital)
    for i in 0..min(plan.size, slips.size) { plan[i] = moved(plan[i], slips[i].0, slips[i].1) }

    expect_perfect(recital, plan)
  }
}

// Takes the first cover that comes, with perfect timing and no thought for the tune.
fn grab_every_chance(recital: Recital) -> Unwrapping {
  var hand = Unwrapping(recital.wrapper, recital.piece.beat), time = 0
  while time < recital.piece.end and not hand.is_open() {
    longest = if hand.step() == :twist { 1 } else { 40 }
    for tenths in reverse 1..=longest {
      var tried = hand
      _ = tried.press(time)
      _ = tried.let_go(time + tenths * 100)
      if disturbances(recital.piece.notes, tried.noises(time)).is_empty() {
        hand = tried
        time += tenths * 100
        break
      }
    }

    time += 100
  }

  hand
}

test "after the first year, taking every chance costs part of the tune" {
  recital = recitals[each(1..recitals.size)]
  outcome = judge(recital.piece, grab_every_chance(recital))
  expect outcome.is_unwrapped and outcome.notes_lost > 0
}

test "the violin plays one note at a time, and plays every note of the tune" {
  piece = recitals[each(0..recitals.size)].piece
  (tune, notes) = (piece.tune, piece.notes)
  for i in 1..notes.size { expect notes[i - 1].end <= notes[i].start }
  for i in 1..tune.size { expect tune[i - 1].end <= tune[i].start }

  expect humming(piece, []) == tune
}

test "the years go forward, and only at the last do you go alone" {
  expect recitals.map(recital => recital.year()) == [1968, 1972, 1977, 1985, 1996, 2005, 2006]
  expect recitals.filter(recital => recital.is_alone).map(recital => recital.year()) == [2006]
}
