import ./notation { Playing, compose }

// The notes begin at 3000, 4000 and 5000, and after a rest at 7000, 8000 and 9000.
fn sample() -> Piece {
  compose(1000, ["C5:2 D5:2 E5:2 -:2"], [Playing { bowing: "O o ." }, Playing { bowing: "o O O" }])
}

fn noise_of(kind: NoiseKind, start: Int, end: Int) -> Noise { Noise { kind, start, end } }

fn hummed_pitches(noises: [Noise]) -> List<Int> {
  humming(sample(), noises).map(tone => tone.pitch)
}

test "a crackle needs a strong note, and a rustle or a creak needs a firm one" {
  notes = sample().notes
  expect noticed_at(notes, noise_of(:crackle, 3200, 3400)) is none
  expect noticed_at(notes, noise_of(:crackle, 4200, 4400)) == 4200
  expect noticed_at(notes, noise_of(each(:rustle, :creak), 4200, 4400)) is none
  expect noticed_at(notes, noise_of(each(:crackle, :rustle, :creak), 5200, 5400)) == 5200
}

test "a noise is noticed at the first moment that nothing hides it" {
  notes = sample().notes
  expect noticed_at(notes, noise_of(:rustle, 2999, 3500)) == 2999
  expect noticed_at(notes, noise_of(:rustle, 3000, 5100)) is none
  expect noticed_at(notes, noise_of(:rustle, 3000, 5101)) == 5100
  expect disturbances(notes, [noise_of(:creak, 6500, 6600), noise_of(:creak, 7000, 7100)]) == [6500]
}

test "a note is lost only if it's covered every time round" {
  first = noise_of(:crackle, 3200, 3400)
  expect hummed_pitches([]) == [72, 74, 76]
  expect hummed_pitches([first, noise_of(:crackle, 8200, 8400)]) == [72, 74, 76]
  expect hummed_pitches([first, noise_of(:rustle, 7000, 8000)]) == [74, 76]
  expect hummed_pitches([noise_of(:rustle, 0, 10_000)]).is_empty()
}

test "a note's last playing is precious once the others are covered" {
  notes = sample().notes
  noises = [noise_of(:crackle, 3200, 3400)]
  expect notes.filter(note => is_last_chance(note, notes, noises)).map(note => note.start) == [7000]
  expect not is_heard(0, notes, noises, 7999) and is_heard(0, notes, noises, 8000)
}
