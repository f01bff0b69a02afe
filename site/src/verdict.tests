// Plays at random, and compares the walk home with a plain model that knows only what the speaker
// was sent. The model calls none of the rules, so that it can't share their mistakes.
import random
import test_tabs { BrowserTab, css }
import ./helpers { FakeSpeaker, begin_recital_of, play_to, play_to_the_end }
import ./rules/listening { Noise }
import ./rules/music { Note }
import ./rules/programme { recitals }
import ./sound/speaker { Speaker }

with test_tabs, Speaker = FakeSpeaker {}

fn turns_heads(noise: Noise, notes: [Note]) -> Bool {
  covers = notes.filter(
    note => note.loudness == :strong or (note.loudness == :firm and noise.kind != :crackle)
  )
  for time in noise.start..noise.end {
    if not covers.any(note => note.start <= time < note.end + 100) { return true }
  }

  false
}

fn clean_places(notes: [Note], noises: [Noise]) -> List<Int> {
  var places = List<Int>()
  for note in notes {
    is_clean = noises.all(noise => noise.end <= note.start or note.end <= noise.start)
    if is_clean and not places.has(note.place) { places.push(note.place) }
  }

  places.sorted()
}

fn fumble(tab: BrowserTab, seed: u64) {
  var chance = random.new(seed)
  for _ in 0..2 {
    play_to(Speaker.heard + chance.below(2000))
    tab.key_down("space")
    play_to(Speaker.heard + chance.below(2000))
    is_paused = chance.below(3) == 0
    if is_paused { tab.press("escape") }
    tab.key_up("space")
    if is_paused { tab.click("Carry on") }
  }
}

test "the heads and the humming follow from what the speaker was sent" {
  set_time_limit(120s)
  recital = recitals[each(0..recitals.size)]
  Speaker.lag = each(0, 25, 200)
  tab = begin_recital_of(recital.year())

  // Doing the same each time round is the likeliest way to lose a note.
  for round in recital.piece.rounds {
    play_to(round.start)
    fumble(tab, u64(recital.year() + Speaker.lag))
  }

  noises = copy Speaker.noises
  notes = Speaker.cues.filter_map(cue => if cue is :bowed(note) { some(note) } else { none })
  play_to_the_end()

  hummed =
    Speaker.cues.filter_map(cue => if cue is :hummed(tone, _) { some(tone.place) } else { none })
  expect hummed == clean_places(notes, noises)
  expect tab.count(css(".petal.kept")) == hummed.size

  times = noises.count(noise => turns_heads(noise, notes))
  expect tab.is_visible(match times {
    0 => "Nobody turned round"
    1 => "Heads turned once"
    2 => "Heads turned twice"
    else => "Heads turned {times} times"
  })
}
