fn kept_of(first: Memory, second: Memory) -> Memory? {
  var album = Album {}
  album.remember(1968, first)
  album.remember(1968, second)
  album.by_year.get(1968)
}

test "playing straight through counts only after the toffee, the notes and the heads" {
  perfect = Memory { is_unwrapped: true, is_unnoticed: true, kept: [0, 1] }
  retaken = Memory { ..perfect, is_retaken: true }
  expect kept_of(perfect, retaken) == perfect and kept_of(retaken, perfect) == perfect

  flawed = each(
    Memory { ..perfect, is_unwrapped: false },
    Memory { ..perfect, kept: [0] },
    Memory { ..perfect, is_unnoticed: false },
  )
  expect kept_of(flawed, retaken) == retaken and kept_of(retaken, flawed) == retaken
}
