fn toffee(steps: [Step], is_stiff: Bool = false) -> Unwrapping {
  Unwrapping(Wrapper { steps, is_stiff }, 700)
}

test "a tap undoes one twist, however long it's held, and fingers need time before the next" {
  var hand = toffee([:twist, :twist])
  expect hand.press(1000) == Noise { kind: :crackle, start: 1000, end: 1180 }
  expect hand.press(1010) is none
  expect hand.let_go(1100) == Release {}
  expect hand.press(1449) is none and not hand.is_open()
  expect hand.press(1450) is not none and hand.is_open()
  _ = hand.let_go(5000)
  expect hand.press(6000) is none and hand.noises(9000).size == 2
}

test "a peel goes on from where it was left, and falls silent when it's done" {
  var hand = toffee([:peel(1000)])
  expect hand.press(0)?.end == 1150
  expect hand.peeled_share(400) == 0.25
  expect hand.let_go(650) == Release { rustle_end: 650 }
  expect hand.peeled_share(3000) == 0.5
  _ = hand.press(3000)
  expect hand.let_go(9000) == Release { rustle_end: 3650 }
  expect hand.is_open()
}

test "tapping at a peel rustles and gets nowhere" {
  var hand = toffee([:peel(1000)])
  _ = hand.press(0)
  expect hand.let_go(each(0, 20, 150)) == Release { rustle_end: 150 }
  expect hand.peeled_share(500) == 0.0
}

test "a stiff wrapper creaks once, a beat after it's let go" {
  var hand = toffee([each(Step.twist, Step.peel(300))], is_stiff: true)
  _ = hand.press(0)
  expect hand.let_go(2000).creak == Noise { kind: :creak, start: 2700, end: 2860 }
  expect hand.let_go(2100) == Release {}
}

test "the noises that are judged are the ones that were handed out" (
  moves: List<(Bool, u8)>,
  is_stiff: Bool,
) {
  var hand = toffee([:twist, :peel(900), :twist, :peel(400)], is_stiff: is_stiff)
  var sounded = List<Noise>(), time = 0
  for (is_press, delay) in moves + [(false, 0)] {
    time += Int(delay) * 4
    if is_press {
      if hand.press(time) is some(noise) { sounded.push(noise) }
    } else {
      release = hand.let_go(time)
      if release.rustle_end is some(end) { sounded[sounded.size - 1].end = end }
      if release.creak is some(creak) { sounded.push(creak) }
    }
  }

  expect hand.noises(time) == sounded
  rustled = sounded.filter(noise => noise.kind == :rustle).sum(noise => noise.end - noise.start)
  expect not hand.is_open() or rustled >= 1300
}

test "a move is a press that made a noise, with its release and any creak" {
  is_stiff = each(false, true)
  var hand = toffee([:twist, :twist, :peel(300)], is_stiff: is_stiff)

  // The second press is too soon after the first, and the last finds the toffee open.
  for (from, to) in [(0, 50), (200, 250), (450, 900), (1000, 3000), (4000, 4050)] {
    _ = hand.press(from)
    _ = hand.let_go(to)
  }

  expect hand.moves.map(move => (move.from, move.to)) == [(0, 50), (450, 900), (1000, 3000)]
  makers = List.filled_by(hand.noises(5000).size, index => hand.move_behind(index))
  expect makers == (if is_stiff { [0, 0, 1, 1, 2, 2][..] } else { [0, 1, 2][..] })
}

test "what's left takes in every later step" {
  var hand = toffee([:peel(900), :twist, :peel(400), :twist])
  _ = hand.press(0)
  _ = hand.let_go(400)
  expect hand.peeling_left() == 1050 and hand.twists_left() == 2
}
