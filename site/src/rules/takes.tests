const moves = [Hold { from: 3600, to: 6100 }, Hold { from: 7000, to: 7500 }]

test "a retake keeps nothing of the take before, but its earlier moves and its count" {
  before = Take { retakes: 1, appeared_at_us: 5, pointer_counts_from: 9000, holder: :space_bar }
  expect before.retake(moves, 1)
    == Take { retakes: 2, music_start: 4000, script: moves[..1], pointer_counts_from: 4500 }
}

test "a press has to be made once the take has appeared, and its music has started" {
  (made_at_us, waited_ms, time, counts) = each(
    (70, 300, 4300, true),
    (69, 300, 4300, false),
    (70, 301, 4300, false),
    (70, -5, 4000, true),
    (70, -5, 3999, false),
  )
  press = Press { by: :space_bar, made_at_us, waited_ms, time }
  expect Take { music_start: 4000, appeared_at_us: 70 }.accepts(press) == counts
  expect not Take { music_start: 4000 }.accepts(press)
}
