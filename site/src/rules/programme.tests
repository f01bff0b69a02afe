import ./listening { Noise, disturbances, humming }
import ./outcome { judge }
import ./rehearsal { Hold, perfect_plan, perform }
import ./unwrapping { Unwrapping }

test "every recital can be perfect, even for hands that are a tenth of a second early or late" {
  for recital in recitals {
    plan = perfect_plan(recital.piece, recital.wrapper) else panic("no plan for {recital.title}")
    for shift in -100..=100 by 20 {
      shifted = plan.map(hold => Hold { from: hold.from + shift, to: hold.to + shift })
      outcome = judge(recital.piece, perform(recital.piece, recital.wrapper, shifted))
      expect outcome.is_unwrapped and outcome.times_noticed == 0
      expect outcome.hummed == recital.piece.tune
    }
  }
}

// Takes the first cover that comes, with perfect timing and no thought for the tune.
fn grab_every_chance(recital: Recital) -> Unwrapping {
  var hand = Unwrapping(recital.wrapper, recital.piece.beat), time = 0
  while time < recital.piece.end and not hand.is_open() {
    longest = if hand.step() == :twist { 1 } else { 40 }
    for tenths in reverse 1..=longest {
      var tried = hand
      _ = tried.press(time)
      _ = tried.let_go(time + tenths * 100)
      if disturbances(recital.piece.notes, tried.noises(time)).is_empty() {
        hand = tried
        time += tenths * 100
        break
      }
    }

    time += 100
  }

  hand
}

test "after the first year, taking every chance costs part of the tune" {
  recital = recitals[each(1..recitals.size)]
  outcome = judge(recital.piece, grab_every_chance(recital))
  expect outcome.is_unwrapped and outcome.notes_lost > 0
}

test "the violin plays one note at a time, and plays every note of the tune" {
  piece = recitals[each(0..recitals.size)].piece
  (tune, notes) = (piece.tune, piece.notes)
  for i in 1..notes.size { expect notes[i - 1].end <= notes[i].start }
  for i in 1..tune.size { expect tune[i - 1].end <= tune[i].start }

  expect humming(piece, []) == tune
}

test "the years go forward, and only at the last do you go alone" {
  expect recitals.map(recital => recital.year()) == [1968, 1972, 1977, 1985, 1996, 2005, 2006]
  expect recitals.filter(recital => recital.is_alone).map(recital => recital.year()) == [2006]
}
