import ./notation { Playing, compose }

// The notes begin at 3000, 3500 and 4000, and again at 5000, 5500 and 6000.
fn twice(first: Str, second: Str) -> Piece {
  compose(500, ["C5:2 D5:2 E5:2 -:2"], [Playing { bowing: first }, Playing { bowing: second }])
}

test "a plan spends different notes each time round" {
  plan = own_toffee_plan(twice("O . .", "O . O"), Wrapper { steps: [:twist, :twist] })
  expect plan == [Hold { from: 3100, to: 3160 }, Hold { from: 6100, to: 6160 }]
}

test "there's no plan if the toffee would cost a note" {
  expect own_toffee_plan(twice("O . .", "O . ."), Wrapper { steps: [:twist, :twist] }) is none
}

test "a plan holds on to a stiff wrapper until its creak will be hidden" {
  plan = own_toffee_plan(twice("O . o", ". . ."), Wrapper { steps: [:twist], is_stiff: true })
  expect plan == [Hold { from: 3100, to: 3600 }]
}

test "each of the three aims can be missed by itself" {
  piece = twice("O . .", "O . O")
  (taps, expected) =
    each(([3100, 3200], (false, 0, 0)), ([3100, 4700], (true, 1, 0)), ([3100, 5100], (true, 0, 1)))
  plan = taps.map(from => Hold { from, to: from + 50 })
  outcome = judge(piece, perform(piece, Wrapper { steps: [:twist, :twist] }, plan))
  expect (outcome.is_unwrapped, Int(outcome.times_noticed), outcome.notes_lost) == expected
  expect not outcome.is_perfect()
}
