// Turns written music into a Piece.
//
// A phrase is written as "F#5:3 A5 A5:4 | -:2". Each word is a pitch, or "-" for a rest, and then
// its length in half beats, if that isn't 1. A bowing has a mark for each note of its phrase:
// "." is soft, "o" is firm and "O" is strong. Bar lines are only there for the reader.
import ./music { Loudness, Note, Piece, Round, Tone }

// The first pane takes this long to come down the window.
const opening_hush_ms = 3000

pub type Misprint = pitch(Text) | length(Text) | bowing(Text)

// One round of a piece: which phrase is played, and how.
pub data Playing { phrase: Int = 0, bowing: Text }

type Phrase { tones: List<Tone>, start: Int, end: Int }
  claim @start <= @end and every tone in @tones { tone.start < tone.end <= @end }

// What's hummed in this note's place has the note's pitch and length.
spec fn is_from(tune: [Tone], note: Note) -> Bool {
  tune.get(note.place) is some(tone)
    and tone.pitch == note.pitch
    and tone.end - tone.start == note.end - note.start
}

// The tune is the phrases in order, each of them once.
pub fn compose(beat: Int, phrases: [Str], playings: [Playing]) -> Piece {
  require beat >= 2
  claim if succeeds {
    every place, tone in result.tune { tone.place == place }
  }

  claim if succeeds {
    every note in result.notes { is_from(result.tune, note) }
  }

  // A note that took no time could hide a noise under its ring, and never be covered.
  claim if succeeds {
    every note in result.notes { note.start < note.end <= result.end }
  }

  var tune = List<Tone>(), parts = List<Phrase>()
  for text in phrases {
    invariant every part in parts {
      every tone in part.tones { tune.get(tone.place) == tone }
    }

    phrase = read_phrase(text, beat, tune.size, parts.last()?.end else 0)
    tune.extend(phrase.tones)
    parts.push(phrase)
  }

  var notes = List<Note>(), rounds = List<Round>(), start = opening_hush_ms
  for playing in playings {
    phrase = parts[playing.phrase]
    notes.extend(bow(phrase, playing.bowing, start))
    end = start + phrase.end - phrase.start
    rounds.push(Round { start, end })
    start = end
  }

  Piece { beat, tune, notes, rounds, end: start }
}

fn read_phrase(text: Str, beat: Int, first_place: Int, start: Int) -> Phrase {
  require beat >= 2
  claim if succeeds {
    every i, tone in result.tones { tone.place == first_place + i }
  }

  var tones = List<Tone>(), time = start
  for word in text.split(' ') {
    if word == "|" { continue }
    (name, length) = word.cut(':')
    half_beats = (length else "1").to_int() else fail Misprint.length(word)
    if half_beats < 1 { fail Misprint.length(word) }
    end = time + half_beats * beat / 2
    if name != "-" {
      pitch = read_pitch(name) else fail Misprint.pitch(word)
      tones.push(Tone { place: first_place + tones.size, pitch, start: time, end })
    }

    time = end
  }

  Phrase { tones, start, end: time }
}

const pitch_names: List<Text> = ["C", "C#", "D", "D#", "E", "F", "F#", "G", "G#", "A", "A#", "B"]

fn read_pitch(name: Str) -> Int? {
  for semitone, letter in pitch_names {
    if name.strip_prefix(letter)?.to_int() is some(octave) { return 12 * (octave + 1) + semitone }
  }

  none
}

table read_mark(mark: u8) -> Loudness? {
  '.'  => :soft
  'o'  => :firm
  'O'  => :strong
  else => none
}

fn bow(phrase: Phrase, bowing: Str, start: Int) -> List<Note> {
  marks = bowing.bytes.filter_map(read_mark)
  if marks.size != phrase.tones.size { fail Misprint.bowing(bowing) }

  shift = start - phrase.start
  List.filled_by(marks.size, i => {
    Tone { place, pitch, start: from, end: to } = phrase.tones[i]
    Note { place, pitch, start: from + shift, end: to + shift, loudness: marks[i] }
  })
}
