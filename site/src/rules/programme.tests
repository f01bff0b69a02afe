import ./listening { Noise, disturbances, humming }
import ./outcome { judge }
import ./performing { perform }
import ./rehearsal { own_toffee_plan }
import ./unwrapping { Hold, Unwrapping }

fn plan_for(recital: Recital) -> List<Hold> {
  own_toffee_plan(recital.piece, recital.wrapper) else panic("no plan for {recital.title}")
}

fn expect_perfect(recital: Recital, plan: [Hold]) {
  outcome = judge(recital.piece, perform(recital.piece, recital.wrapper, plan))
  expect outcome.is_unwrapped and outcome.times_noticed == 0
  expect outcome.hummed == recital.piece.tune
}

fn moved(hold: Hold, press_by: Int, release_by: Int) -> Hold {
  Hold { from: hold.from + press_by, to: hold.to + release_by }
}

test "every recital can be perfect, even if its whole plan is a tenth of a second early or late" {
  for recital in recitals {
    plan = plan_for(recital)
    for shift in -100..=100 {
      expect_perfect(recital, plan.map(hold => moved(hold, shift, shift)))
    }
  }
}

// A plan gives each peel 100 ms to spare, and the longest spreads that over six holds.
type Slip = Int where -8 <= it <= 8

test "a plan survives every hold being a little short, or a little long, at both ends" {
  (recital, slip) = (recitals[each(0..recitals.size)], each(-8, 8))
  expect_perfect(recital, plan_for(recital).map(hold => moved(hold, slip, -slip)))
}

test "a plan survives a small slip in each of its moves" (slips: List<(Slip, Slip)>) {
  for recital in recitals {
    var plan = plan_for(recital)
    for i in 0..min(plan.size, slips.size) { plan[i] = moved(plan[i], slips[i].0, slips[i].1) }

    expect_perfect(recital, plan)
  }
}

// Takes the first cover that comes, with perfect timing and no thought for the tune.
fn grab_every_chance(recital: Recital) -> Unwrapping {
  var hand = Unwrapping(recital.wrapper, recital.piece.beat), time = 0
  while time < recital.piece.end and not hand.is_open() {
    longest = if hand.step() == :twist { 1 } else { 40 }
    for tenths in reverse 1..=longest {
      var tried = hand
      _ = tried.press(time)
      _ = tried.let_go(time + tenths * 100)
      if disturbances(recital.piece.notes, tried.noises(time)).is_empty() {
        hand = tried
        time += tenths * 100
        break
      }
    }

    time += 100
  }

  hand
}

test "after the first year, taking every chance costs part of the tune" {
  recital = recitals[each(1..recitals.size)]
  outcome = judge(recital.piece, grab_every_chance(recital))
  expect outcome.is_unwrapped and outcome.notes_lost > 0
}

test "the violin plays one note at a time, and plays every note of the tune" {
  piece = recitals[each(0..recitals.size)].piece
  (tune, notes) = (piece.tune, piece.notes)
  for i in 1..notes.size { expect notes[i - 1].end <= notes[i].start }
  for i in 1..tune.size { expect tune[i - 1].end <= tune[i].start }

  expect humming(piece, []) == tune
}

test "the years go forward, and only at the last do you go alone" {
  expect recitals.map(recital => recital.year()) == [1968, 1972, 1977, 1985, 1996, 2005, 2006]
  expect recitals.filter(recital => recital.is_alone).map(recital => recital.year()) == [2006]
}

// For each recital, a way through that has room for human timing. Each hold gives the wrapper's
// step that it's for, then its press and its release.
const roomy_plans: List<List<(Int, Int, Int)>> = [
  [
    (0, 4340, 4560), (1, 4990, 5210), (2, 6820, 7960), (2, 10_540, 12_300), (2, 14_260, 15_400),
    (2, 17_980, 19_840), (3, 32_860, 33_080),
  ],
  [
    (0, 3880, 4100), (1, 4530, 4750), (2, 6220, 6440), (3, 8560, 10_410), (3, 10_900, 11_580),
    (3, 18_700, 20_220), (4, 32_740, 32_960), (5, 35_080, 35_300), (6, 39_760, 39_980),
  ],
  [
    (0, 3560, 6220), (0, 9080, 11_120), (1, 14_600, 14_820), (2, 15_040, 15_420),
    (2, 15_980, 16_570), (2, 17_360, 20_020), (2, 29_320, 30_960), (2, 33_920, 35_890),
    (2, 42_890, 44_750),
  ],
  [
    (0, 3100, 3320), (1, 6500, 6720), (2, 15_000, 17_290), (2, 19_250, 21_540), (2, 24_350, 26_320),
    (3, 43_900, 44_120), (4, 45_600, 45_820),
  ],
  [
    (0, 3100, 3320), (1, 3750, 3970), (2, 5140, 7760), (2, 11_260, 13_200), (2, 13_980, 17_620),
    (2, 19_420, 20_120), (3, 37_100, 37_320), (4, 39_820, 40_040), (5, 40_470, 40_690),
  ],
  [
    (0, 3780, 4460), (1, 7860, 8080), (2, 10_580, 12_360), (2, 14_660, 16_380), (3, 19_420, 20_780),
    (4, 28_260, 30_980), (5, 42_540, 43_900),
  ],
  [
    (0, 4500, 4720), (1, 5150, 5370), (2, 5590, 5990), (2, 10_100, 11_050), (2, 11_500, 12_640),
    (2, 17_100, 18_940), (2, 29_700, 31_440), (2, 36_700, 37_230), (3, 43_700, 43_920),
  ],
]

type Fumble = Int where -100 <= it <= 100

fn expect_perfect_despite(number: Int, fumbles: [(Fumble, Fumble)]) {
  recital = recitals[number]
  var played = List<Hold>()
  for i, (step, from, to) in roomy_plans[number] {
    // Long holds can finish a peel early, and a player who sees that leaves out the rest of them.
    if perform(recital.piece, recital.wrapper, played).steps_done > step { continue }
    (press_by, release_by) = fumbles[i % fumbles.size]
    played.push(moved(Hold { from, to }, press_by, release_by))
  }

  expect_perfect(recital, played)
}

test "every recital can be perfect with each move a whole tenth of a second out" {
  fumbles: List<(Fumble, Fumble)> = [
    (each(-100, 100), each(-100, 100)), (each(-100, 100), each(-100, 100)),
  ]
  expect_perfect_despite(each(0..recitals.size), fumbles)
}

test "every recital can be perfect with each move up to a tenth of a second out" (
  first: (Fumble, Fumble),
  rest: List<(Fumble, Fumble)>,
) {
  for number in 0..recitals.size { expect_perfect_despite(number, [first] + rest) }
}
