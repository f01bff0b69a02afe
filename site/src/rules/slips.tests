import ./listening { NoiseKind }
import ./notation { Playing, compose }

// The notes begin at 3000, 4000 and 5000, and after a rest at 7000, 8000 and 9000.
fn sample() -> Piece {
  compose(1000, ["C5:2 D5:2 E5:2 -:2"], [Playing { bowing: "O o ." }, Playing { bowing: "o O ." }])
}

fn slips_of(noises: [(NoiseKind, Int, Int)]) -> List<(Int, Harm, Int)> {
  made = noises.map(((kind, start, end)) => Noise { kind, start, end })
  slips(sample(), made).map(slip => (slip.time, slip.harm, slip.cause))
}

test "a noise that turns heads has one reason" {
  expect slips_of([]).is_empty() and slips_of([(:rustle, 3000, 5100)]).is_empty()
  expect slips_of([(:rustle, 3000, 5101)]) == [(5100, :heads_turned(:ran_over(1)), 0)]
  expect slips_of([(:crackle, 2820, 3000)]) == [(2820, :heads_turned(:no_cover), 0)]
  expect slips_of([(:crackle, 2821, 3001)]) == [(2821, :heads_turned(:early(179)), 0)]

  // A firm note is no cover for a crackle, but the ring of a strong one is.
  expect slips_of([(:crackle, 4100, 4280)]) == [(4100, :heads_turned(:no_cover), 0)]
  expect slips_of([(:crackle, 4099, 4279)]) == [(4100, :heads_turned(:ran_over(179)), 0)]
}

test "a noise that's in and out of cover goes by how it began" {
  expect slips_of([(:rustle, 2900, 5500)]) == [(2900, :heads_turned(:early(100)), 0)]
  expect slips_of([(:rustle, 4500, 7500)]) == [(5100, :heads_turned(:ran_over(2400)), 0)]
}

test "a lost note is blamed on whichever noise first covered its last playing" {
  // The creak comes from an earlier move than the rustle, but sounds after it.
  expect slips_of([(:crackle, 3200, 3380), (:creak, 7500, 7660), (:rustle, 7300, 7450)])
    == [(7300, :note_lost(0), 2)]
  expect slips_of([(:rustle, 4200, 4400), (:rustle, 7500, 8500)]) == [(8000, :note_lost(1), 1)]
}

test "in a tie, turned heads come first, and then the earlier move" {
  expect slips_of([(:rustle, 5200, 5400), (:creak, 9500, 9660), (:rustle, 9500, 9650)]) == [
    (5200, :heads_turned(:no_cover), 0),
    (9500, :heads_turned(:no_cover), 1),
    (9500, :heads_turned(:no_cover), 2),
    (9500, :note_lost(2), 1),
  ]
}

test "slips go by their times, and not by their moves" {
  expect slips_of([(:creak, 1500, 1660), (:crackle, 1000, 1180)]).map(slip => slip.2) == [1, 0]
}
