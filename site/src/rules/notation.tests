expect read_pitch("A4") == 69 and read_pitch("C4") == 60 and read_pitch("F#5") == 78
expect read_pitch("H4") is none and read_pitch("A") is none

test "a repeated phrase keeps its places in the tune, and takes a new bowing" {
  piece = compose(
    600,
    ["A4:2 B4 | -:1", "C5:4"],
    [Playing { bowing: ". O |" }, Playing { phrase: 1, bowing: "o" }, Playing { bowing: "o . |" }],
  )

  expect piece.tune == [
    Tone { place: 0, pitch: 69, start: 0, end: 600 },
    Tone { place: 1, pitch: 71, start: 600, end: 900 },
    Tone { place: 2, pitch: 72, start: 1200, end: 2400 },
  ]
  expect piece.notes == [
    Note { place: 0, pitch: 69, start: 3000, end: 3600, loudness: :soft },
    Note { place: 1, pitch: 71, start: 3600, end: 3900, loudness: :strong },
    Note { place: 2, pitch: 72, start: 4200, end: 5400, loudness: :firm },
    Note { place: 0, pitch: 69, start: 5400, end: 6000, loudness: :firm },
    Note { place: 1, pitch: 71, start: 6000, end: 6300, loudness: :soft },
  ]
  expect piece.end == 6600
  expect [0, 4199, 4200, 5400, 9000].map(time => piece.round_at(time)) == [1, 1, 2, 3, 3]
  expect piece.note_at(3600)?.pitch == 71 and piece.note_at(3900) is none
}

test "a misprint is refused" {
  expect compose(600, ["A4 X4"], []) fails Misprint.pitch("X4")
  expect compose(600, ["A4:long"], []) fails Misprint.length("A4:long")
  expect compose(600, ["A4:0"], []) fails Misprint.length("A4:0")
  expect compose(600, ["A4 -:-1 B4"], []) fails Misprint.length("-:-1")
  expect compose(600, ["A4 B4"], [Playing { bowing: "O" }]) fails Misprint.bowing("O")
}
