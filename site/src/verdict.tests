// Plays at random, and compares the walk home with a plain model that knows only what the speaker
// was sent. The model calls none of the rules, so that it can't share their mistakes.
import random
import test_tabs { BrowserTab, css }
import ./helpers {
  FakeSpeaker, aims, begin_recital_of, bring, finish_and_look_back, hold, hold_each, play_to,
  play_to_the_end, retake_from,
}
import ./rules/listening { Noise }
import ./rules/music { Note }
import ./rules/programme { Recital, recitals }
import ./sound/speaker { Speaker }

with test_tabs, Speaker = FakeSpeaker {}

fn turns_heads(noise: Noise, notes: [Note]) -> Bool {
  covers = notes.filter(
    note => note.loudness == :strong or (note.loudness == :firm and noise.kind != :crackle)
  )
  for time in noise.start..noise.end {
    if not covers.any(note => note.start <= time < note.end + 100) { return true }
  }

  false
}

fn clean_places(notes: [Note], noises: [Noise]) -> List<Int> {
  var places = List<Int>()
  for note in notes {
    is_clean = noises.all(noise => noise.end <= note.start or note.end <= noise.start)
    if is_clean and not places.has(note.place) { places.push(note.place) }
  }

  places.sorted()
}

fn is_hidden(noise: Noise, notes: [Note], time: Int) -> Bool {
  not turns_heads(Noise { ..noise, start: time, end: time + 1 }, notes)
}

// Goes through the evening by the millisecond, so the slips need no sorting.
fn slips_in(notes: [Note], noises: [Noise]) -> List<(Text, Int)> {
  hummed = clean_places(notes, noises)
  var lost = notes.filter(note => {
    not hummed.has(note.place)
      and not notes.any(it => it.place == note.place and it.start > note.start)
  })

  var found = List<(Text, Int)>(), noticed = List<Int>()
  for time in 0..60_000 {
    for index, noise in noises {
      if not (noise.start <= time < noise.end) or noticed.has(index) { continue }
      if is_hidden(noise, notes, time) { continue }
      noticed.push(index)
      found.push(("A {noise.kind.name} {reason_for(noise, notes, time)}", time))
    }

    if not noises.any(noise => noise.start <= time < noise.end) { continue }
    index = lost.find_where(note => note.start <= time < note.end) else continue
    found.push(("Note {lost.remove(index).place + 1} was lost", time))
  }

  found
}

fn reason_for(noise: Noise, notes: [Note], noticed: Int) -> Text {
  if noticed > noise.start { return "ran over by {noise.end - noticed} ms" }
  for time in noticed..noise.end {
    if is_hidden(noise, notes, time) { return "was early by {time - noticed} ms" }
  }

  "had no cover"
}

fn read_slip(line: Str) -> (Text, Int)? {
  (what, when) = line.cut_text(" round ")
  seconds = try (try (try when).cut_text(", ").1).strip_suffix(" s")?.to_float()
  (what, try (seconds * 1000.0).round().to_int())
}

fn fumble(tab: BrowserTab, seed: u64) {
  var chance = random.new(seed)
  for _ in 0..2 {
    play_to(Speaker.heard + chance.below(2000))
    tab.key_down("space")
    play_to(Speaker.heard + chance.below(2000))
    is_paused = chance.below(3) == 0
    if is_paused { tab.press("escape") }
    tab.key_up("space")
    if is_paused { tab.click("Carry on") }
  }
}

test "the heads, the humming and the slips follow from what the speaker was sent" {
  set_time_limit(120s)
  recital = recitals[each(0..recitals.size)]
  Speaker.lag = each(0, 25, 200)
  expect_verdict_to_follow(begin_recital_of(recital.year()), recital)
}

// Each recital gets a toffee whose stiffness isn't that of its own.
fn begin_with_another_toffee(recital: Recital) -> BrowserTab {
  tab = bring(if recital.wrapper.is_stiff { 1977 } else { 1985 }, recital.year())
  tab.click("Begin")
  tab
}

test "they follow from it with another year's toffee too" {
  set_time_limit(120s)
  recital = recitals[each(0..recitals.size)]
  Speaker.lag = 25
  expect_verdict_to_follow(begin_with_another_toffee(recital), recital)
}

fn expect_verdict_to_follow(tab: BrowserTab, recital: Recital) {
  // Doing the same each time round is the likeliest way to lose a note.
  for round in recital.piece.rounds {
    play_to(round.start)
    fumble(tab, u64(recital.year() + Speaker.lag))
  }

  noises = copy Speaker.noises
  notes = Speaker.cues.filter_map(cue => if cue is :bowed(note) { some(note) } else { none })
  play_to_the_end()

  hummed =
    Speaker.cues.filter_map(cue => if cue is :hummed(tone, _) { some(tone.place) } else { none })
  expect hummed == clean_places(notes, noises)
  expect tab.count(css(".petal.kept")) == hummed.size

  times = noises.count(noise => turns_heads(noise, notes))
  expect tab.is_visible(match times {
    0 => "Nobody turned round"
    1 => "Heads turned once"
    2 => "Heads turned twice"
    else => "Heads turned {times} times"
  })

  tab.click("Look back")
  listed = tab.texts(css(".slips li"))
  expect listed.size == times + recital.piece.tune.size - hummed.size
  expect listed.filter_map(line => read_slip(line)) == slips_in(notes, noises)
}

// Returns the holds that made a noise.
fn play_at_random(tab: BrowserTab, seed: u64) -> List<(Int, Int)> {
  var chance = random.new(seed), moves = List<(Int, Int)>()
  for _ in 0..7 {
    (from, sounded) = (Speaker.heard + chance.below(1500), Speaker.noises.size)
    hold(tab, from, from + chance.below(1000))
    if Speaker.noises.size > sounded { moves.push((from, Speaker.heard)) }
    if chance.below(4) == 0 {
      for button in ["Pause", "Carry on"] { tab.click(button) }
    }
  }

  moves
}

test "an evening that's retaken twice is just like its moves played straight through" {
  set_time_limit(120s)
  year = recitals[each(0..recitals.size)].year()
  Speaker.lag = year % 3 * 100
  expect_retakes_to_match(begin_recital_of(year), year)
}

test "so is one with another year's toffee" {
  set_time_limit(120s)
  recital = recitals[each(0..recitals.size)]
  expect_retakes_to_match(begin_with_another_toffee(recital), recital.year())
}

fn expect_retakes_to_match(tab: BrowserTab, year: Int) {
  var moves = play_at_random(tab, u64(year))
  for take_number in 1..=2 {
    finish_and_look_back(tab)
    moves.truncate(moves.size / 2)
    retake_from(tab, moves.size + 1)
    moves.append(play_at_random(tab, u64(year + 100 * take_number)))
  }

  noises = copy Speaker.noises
  finish_and_look_back(tab)
  (card, humming) = (tab.texts(css(".pages")), copy Speaker.cues)
  tab.click("The walk home")
  retaken_aims = aims(tab)

  tab.click("Try again")
  hold_each(tab, moves)
  expect Speaker.noises == noises
  play_to_the_end()
  expect Speaker.cues == humming and aims(tab) == retaken_aims
  tab.click("Look back")
  expect tab.texts(css(".pages")) == card
}
