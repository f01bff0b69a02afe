// Plays at random, and compares the walk home with a plain model that knows only what the speaker
// was sent. The model calls none of the rules, so that it can't share their mistakes.
import random
import test_tabs { BrowserTab, css }
import ./helpers { FakeSpeaker, begin_recital_of, play_to, play_to_the_end }
import ./rules/listening { Noise }
import ./rules/music { Note }
import ./rules/programme { recitals }
import ./sound/speaker { Speaker }

with test_tabs, Speaker = FakeSpeaker {}

fn turns_heads(noise: Noise, notes: [Note]) -> Bool {
  covers = notes.filter(
    note => note.loudness == :strong or (note.loudness == :firm and noise.kind != :crackle)
  )
  for time in noise.start..noise.end {
    if not covers.any(note => note.start <= time < note.end + 100) { return true }
  }

  false
}

fn clean_places(notes: [Note], noises: [Noise]) -> List<Int> {
  var places = List<Int>()
  for note in notes {
    is_clean = noises.all(noise => noise.end <= note.start or note.end <= noise.start)
    if is_clean and not places.has(note.place) { places.push(note.place) }
  }

  places.sorted()
}

fn is_hidden(noise: Noise, notes: [Note], time: Int) -> Bool {
  not turns_heads(Noise { ..noise, start: time, end: time + 1 }, notes)
}

// Goes through the evening by the millisecond, so the slips need no sorting.
fn slips_in(notes: [Note], noises: [Noise]) -> List<(Text, Int)> {
  hummed = clean_places(notes, noises)
  var lost = notes.filter(note => {
    not hummed.has(note.place)
      and not notes.any(it => it.place == note.place and it.start > note.start)
  })

  var found = List<(Text, Int)>(), noticed = List<Int>()
  for time in 0..60_000 {
    for index, noise in noises {
      if not (noise.start <= time < noise.end) or noticed.has(index) { continue }
      if is_hidden(noise, notes, time) { continue }
      noticed.push(index)
      found.push(("A {noise.kind.name} {reason_for(noise, notes, time)}", time))
    }

    if not noises.any(noise => noise.start <= time < noise.end) { continue }
    index = lost.find_where(note => note.start <= time < note.end) else continue
    found.push(("Note {lost.remove(index).place + 1} was lost", time))
  }

  found
}

fn reason_for(noise: Noise, notes: [Note], noticed: Int) -> Text {
  if noticed > noise.start { return "ran over by {noise.end - noticed} ms" }
  for time in noticed..noise.end {
    if is_hidden(noise, notes, time) { return "was early by {time - noticed} ms" }
  }

  "had no cover"
}

fn read_slip(line: Str) -> (Text, Int)? {
  (what, when) = line.cut_text(" round ")
  seconds = try (try (try when).cut_text(", ").1).strip_suffix(" s")?.to_float()
  (what, try (seconds * 1000.0).round().to_int())
}

fn fumble(tab: BrowserTab, seed: u64) {
  var chance = random.new(seed)
  for _ in 0..2 {
    play_to(Speaker.heard + chance.below(2000))
    tab.key_down("space")
    play_to(Speaker.heard + chance.below(2000))
    is_paused = chance.below(3) == 0
    if is_paused { tab.press("escape") }
    tab.key_up("space")
    if is_paused { tab.click("Carry on") }
  }
}

test "the heads, the humming and the slips follow from what the speaker was sent" {
  set_time_limit(120s)
  recital = recitals[each(0..recitals.size)]
  Speaker.lag = each(0, 25, 200)
  tab = begin_recital_of(recital.year())

  // Doing the same each time round is the likeliest way to lose a note.
  for round in recital.piece.rounds {
    play_to(round.start)
    fumble(tab, u64(recital.year() + Speaker.lag))
  }

  noises = copy Speaker.noises
  notes = Speaker.cues.filter_map(cue => if cue is :bowed(note) { some(note) } else { none })
  play_to_the_end()

  hummed =
    Speaker.cues.filter_map(cue => if cue is :hummed(tone, _) { some(tone.place) } else { none })
  expect hummed == clean_places(notes, noises)
  expect tab.count(css(".petal.kept")) == hummed.size

  times = noises.count(noise => turns_heads(noise, notes))
  expect tab.is_visible(match times {
    0 => "Nobody turned round"
    1 => "Heads turned once"
    2 => "Heads turned twice"
    else => "Heads turned {times} times"
  })

  tab.click("Look back")
  listed = tab.texts(css(".slips li"))
  expect listed.size == times + recital.piece.tune.size - hummed.size
  expect listed.filter_map(line => read_slip(line)) == slips_in(notes, noises)
}
