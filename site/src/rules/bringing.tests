import ./album { Memory }
import ./outcome { judge }
import ./performing { perform }

fn album_of(years: [Int]) -> Album {
  memory = Memory { is_unwrapped: false, is_unnoticed: true, kept: [] }
  Album { by_year: Map.of(years, year => (year, memory)) }
}

fn offers(album: Album, number: Int) -> Text {
  List.filled_by(recitals.size, other => offer(album, number, other).name).join(" ")
}

test "a toffee is offered only if both years have windows, and it fits" {
  album = album_of([1968, 1972, 1977, 1985, 2005])
  expect offers(album, 0) == "own offered offered offered locked offered locked"
  expect offers(album, 2) == "offered wont_fit own offered locked wont_fit locked"
  expect offers(album, 4) == "locked locked locked locked own locked locked"
}

test "a year's own toffee changes nothing, and keeps its demonstration" {
  number = each(0..recitals.size)
  recital = recitals[number]
  expect recital.with_toffee_of(recital) == recital
  expect demonstration(number, number) == own_toffee_plan(recital.piece, recital.wrapper)
}

table leeway_of(year: Int, toffee_year: Int) -> Int {
  1972 | 1977 => 25
  1977 | 1985 => 50
  _    | _    => 100
}

test "every toffee that's offered has a perfect demonstration, with room to be early or late" {
  album = album_of(recitals.map(recital => recital.year()))
  (number, other) = (each(0..recitals.size), each(0..recitals.size))
  if offer(album, number, other) == :wont_fit { return }
  (piece, wrapper) = (recitals[number].piece, recitals[other].wrapper)
  plan = demonstration(number, other) else panic("there's no plan")

  // The page makes the moves one after another, and lets go when the piece ends.
  for i in 1..plan.size { expect plan[i - 1].to < plan[i].from }

  expect plan.all(hold => 0 < hold.from < hold.to < piece.end)
  leeway = leeway_of(recitals[number].year(), recitals[other].year())
  for shift in -leeway..=leeway by 5 {
    moved = plan.map(hold => Hold { from: hold.from + shift, to: hold.to + shift })
    expect judge(piece, perform(piece, wrapper, moved)).is_perfect()
  }
}
