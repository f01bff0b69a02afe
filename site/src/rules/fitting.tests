import random
import ./notation { Playing, compose }
import ./programme { recitals }
import ./unwrapping { Step, Unwrapping }

// The notes begin at 3000, 4000 and 4500, and again at 5500, 6500 and 7000.
fn twice(first: Str, second: Str) -> Piece {
  compose(500, ["C5:4 D5:2 E5:2 -:2"], [Playing { bowing: first }, Playing { bowing: second }])
}

test "two twists can share a long note" {
  plan = brought_toffee_plan(twice("O . .", ". . ."), Wrapper { steps: [:twist, :twist] })
  expect plan == [Hold { from: 3100, to: 3200 }, Hold { from: 3650, to: 3750 }]
}

test "a note's first playing is spared if its second gives the only way" {
  plan =
    brought_toffee_plan(twice("O o .", "O . ."), Wrapper { steps: [:peel(100), :twist, :twist] })
  expect plan
    == [Hold { from: 4100, to: 4450 }, Hold { from: 5600, to: 5700 }, Hold { from: 6150, to: 6250 }]
}

test "a way is found if it has not a millisecond to spare, and none if it needs one more" {
  // The note and its ring last 1100 ms, of which finding the edge takes 150.
  piece = twice("o . .", "o . .")
  expect brought_toffee_plan(piece, Wrapper { steps: [:peel(950)] })
    == [Hold { from: 3000, to: 4100 }]
  expect brought_toffee_plan(piece, Wrapper { steps: [:peel(951)] }) is none
}

test "a stiff wrapper is held until its creak will be hidden, and has no way if it never is" {
  wrapper = Wrapper { steps: [:twist], is_stiff: true }
  expect brought_toffee_plan(twice(". O .", "o . ."), wrapper) == [Hold { from: 4100, to: 5100 }]
  expect brought_toffee_plan(twice(". O .", ". o ."), wrapper) is none
}

// Makes up a piece and a wrapper around some random holds, so that those holds are a perfect way.
// Each note is as soft as its noises allow, and the last round is there to keep the tune whole.
fn built_around_a_way(seed: u64) -> (Piece, Wrapper) {
  var chance = random.new(seed), steps = List<Step>(), holds = List<Hold>(), time = 3000
  for _ in 0..1 + chance.below(5) {
    from = time + chance.below(2) * chance.below(900)
    if chance.below(2) == 0 {
      steps.push(:twist)
      holds.push(Hold { from, to: from + chance.below(600) })
      time = max(holds[holds.size - 1].to, from + regrip_ms)
    } else {
      (first, second, rest) = (1 + chance.below(500), 1 + chance.below(500), chance.below(500))
      again = from + find_edge_ms + first + rest
      time = again + find_edge_ms + second
      steps.push(:peel(first + second))
      holds.extend([Hold { from, to: again - rest }, Hold { from: again, to: time }])
    }
  }

  wrapper = Wrapper { steps, is_stiff: chance.below(2) == 0 }
  rounds = List.filled(6, Playing { bowing: "......" })
  var piece = compose(460 + 20 * chance.below(20), ["C5:3 D5 E5:2 F5 G5:4 A5"], rounds)
  noises = perform(piece, wrapper, holds).noises(piece.end)
  for edit note in piece.notes {
    over = noises.filter(noise => noise.spoils(note))
    if not over.is_empty() { note.loudness = :firm }
    if over.any(noise => noise.kind == :crackle) { note.loudness = :strong }
  }

  // Of the notes that the holds leave clean, just the first in each place stays, as a lure.
  var places = List<Int>(), notes = List<Note>()
  for note in piece.notes {
    if note.loudness != :soft {
      notes.push(note)
    } else if not places.has(note.place) {
      places.push(note.place)
      notes.push(Note { ..note, loudness: :strong })
    }
  }

  piece.notes = notes
  expect judge(piece, perform(piece, wrapper, holds)).is_perfect()
  (piece, wrapper)
}

test "a way is found whenever there is one" (seed: u64) {
  (piece, wrapper) = built_around_a_way(seed)
  expect brought_toffee_plan(piece, wrapper) is not none
}

test "only three of the toffees don't fit, all of them in 1977" {
  var misfits = List<(Int, Int)>()
  for tonight in recitals {
    for other in recitals {
      if brought_toffee_plan(tonight.piece, other.wrapper) is none {
        misfits.push((tonight.year(), other.year()))
      }
    }
  }

  expect misfits == [(1977, 1972), (1977, 1996), (1977, 2005)]
}

// Asks only for a strong note over each crackle, and gives away the cover for all the other noises.
fn has_room_for_its_twists(wrapper: Wrapper, spent: [Note]) -> Bool {
  var time = 0, last_twist = -450
  for step in wrapper.steps {
    if step is :peel(ms) {
      time += 150 + ms
      continue
    }

    time = max(time, last_twist + 450)
    while not spent.any(note => note.start <= time and time + 180 <= note.end + 100) {
      if time > 60_000 { return false }
      time += 1
    }

    last_twist = time
  }

  true
}

test "Greensleeves has no room for the twists of those three, whichever notes are spent" {
  // It has two strong notes, each played twice and never in a row. One playing of each must stay.
  notes = recitals[2].piece.notes
  strong = notes.filter(note => note.loudness == :strong)
  expect strong.map(note => note.place) == [20, 22, 20, 22]
  expect notes.count(note => note.place is 20 | 22) == 4
  choices = [(0, 1), (0, 3), (2, 1), (2, 3)].map(((one, other)) => [strong[one], strong[other]])
  cramped =
    recitals.filter(it => not choices.any(spent => has_room_for_its_twists(it.wrapper, spent)))
  expect cramped.map(it => it.year()) == [1972, 1996, 2005]
}
