// The music for each recital. All the tunes are old enough to belong to everyone.
import ./notation { Playing, compose }

const largo_tune = "B4:3 D5 D5:4 | B4:3 A4 G4:4 | A4:3 B4 D5:3 B4 | A4:6 -:2 | "
  + "B4:3 D5 D5:4 | B4:3 A4 G4:4 | A4:2 B4:2 A4:3 G4 | G4:6 -:2"

pub const largo = compose(
  620,
  [largo_tune],
  [
    Playing { bowing: ". . O | . . O | . . . . | o | . . O | . . . | o o o o | ." },
    Playing { bowing: "o o . | . . O | o o o o | . | O O . | O . O | . . . . | O" },
  ],
)

const lullaby_tune = "B4 B4 | D5:3 B4 B4:2 | D5:2 -:2 B4 D5 | G5:2 F#5:3 E5 | E5:2 D5:2 A4 B4 | "
  + "C5:2 A4:2 A4 B4 | C5:2 -:2 A4 C5 | F#5 E5 D5:2 F#5:2 | G5:4 -:2"

// The same notes are strong at the start of each round, so the last twists have to wait.
pub const lullaby = compose(
  780,
  [lullaby_tune],
  [
    Playing { bowing: ". . | O . . | O . . | O o . | o . . . | . . . . | . . . | . . o o | ." },
    Playing { bowing: ". . | O o o | O . . | O o . | o o o o | O . . . | O . . | . . O O | O" },
  ],
)

const greensleeves_tune = "A4:2 | C5:4 D5:2 E5:3 F5 E5:2 | D5:4 B4:2 G4:3 A4 B4:2 | "
  + "C5:4 A4:2 A4:3 G#4 A4:2 | B4:4 G#4:2 E4:3 - A4:2 | C5:4 D5:2 E5:3 F5 E5:2 | "
  + "D5:4 B4:2 G4:3 A4 B4:2 | C5:3 B4 A4:2 G#4:3 F#4 G#4:2 | A4:8 -:2"

// The long stretches overlap from one round to the next, so a peel has to stop partway.
pub const greensleeves = compose(
  460,
  [greensleeves_tune],
  [
    Playing { bowing: ". | ooooo | ..... | ooooo | .... | O.O.. | ooooo | ...... | ." },
    Playing { bowing: ". | ..ooo | ooooo | oo... | ooo. | OoOoo | oo... | oooooo | ." },
  ],
)

const canon_tune = "F#5:2 E5:2 D5:2 C#5:2 | B4:2 A4:2 B4:2 C#5:2 | D5:2 C#5:2 B4:2 A4:2 | "
  + "G4:2 F#4:2 G4:2 E4:2 | D4:4 -:2"

// Each note is one beat long, so a creak falls on the next note.
pub const canon = compose(
  850,
  [canon_tune],
  [
    Playing { bowing: "O o . . | O o . . | . . . . | . . o o | o" },
    Playing { bowing: "o o o o | . . o o | o o . . | o o o o | o" },
    Playing { bowing: "O O . . | O o . . | . . O o | O O O O | O" },
  ],
)

const night_middle =
  "F5:2 E5:2 F5:2 G5:2 | A5:3 G5 F5:2 E5:2 | F5:2 E5:2 D5:2 C5:2 | " + "E5:3 D5 C5:2 B4:2"

const night_refrain = "C5:3 B4 A4:2 C5:2 | D5:3 C5 B4:2 G4:2 | A4:4 B4:3 B4 | C5:6 -:2"

// The loudest phrase is played only once, so none of it can be spent.
pub const all_through_the_night = compose(
  680,
  [night_middle, night_refrain],
  [
    Playing { phrase: 1, bowing: "O . . O | o o o . | . . . | o" },
    Playing { phrase: 1, bowing: "o o o o | O . . . | o o o | o" },
    Playing { phrase: 0, bowing: "o o O O | O O O O | O o o o | o . . ." },
    Playing { phrase: 1, bowing: "O . O O | O . O O | O . . | O" },
  ],
)

const auld_lang_syne_tune = "G4:2 | C5:3 C5 C5:2 E5:2 | D5:3 C5 D5:2 E5:2 | C5:3 C5 E5:2 G5:2 | "
  + "A5:4 -:2 A5:2 | G5:3 E5 E5:2 C5:2 | D5:3 C5 D5:2 E5:2 | C5:3 A4 A4:2 G4:2 | C5:6 -:2"

// Strong notes are followed by soft ones, so a twist has to be held until its creak has cover.
pub const auld_lang_syne = compose(
  680,
  [auld_lang_syne_tune],
  [
    Playing { bowing: ". | O . o . | . . O o | . . o o | O . | o o o o | . . . O | . . o . | ." },
    Playing { bowing: ". | O o o o | o o o . | o o O O | O O | O o . . | O o o . | O . . o | O" },
  ],
)

pub const last_largo = compose(
  700,
  [largo_tune],
  [
    Playing { bowing: ". . O | o . . | . . O . | o | . . . | o o o | . . . . | ." },
    Playing { bowing: "o o O | . o o | o o o o | o | o o o | . . O | o o O o | O" },
  ],
)
