import test_tabs { BrowserTab, css, open_tab }
import ./helpers {
  FakeSpeaker, SavedWindow, aims, aims_met, begin_first_recital, begin_recital_of,
  finish_and_look_back, first_recital_holds, give_sound_back, hold, hold_each, open_album, perfect,
  perfect_holds, play_to, retake_from, stop_sound,
}
import ./rules/programme { recitals }
import ./sound/speaker { Speaker }

with test_tabs, Speaker = FakeSpeaker {}

fn windows() -> List<Text> {
  tab = open_tab("/")
  captions = tab.texts(css("nav button:nth-child(-n + 2)"))
  tab.close()
  captions
}

test "a slip can be mended, and the album says that it was" {
  tab = begin_first_recital()
  hold_each(tab, first_recital_holds[..4] + [(30_000, 32_000), (33_000, 33_050)])
  finish_and_look_back(tab)
  slips: List<Text> = [
    "Note 11 was lost round 2, 30.28 s",
    "A rustle ran over by 570 ms round 2, 30.38 s",
  ]
  expect tab.texts(css(".slips li")) == slips
  tab.click(each(slips))
  tab.click("Take it from here")
  expect Speaker.from == 27_000

  // That's 3.7 s of the peel's 4.5 s.
  expect tab.count(css("li.current:nth-child(3)")) == 1
  expect (tab.attribute(css("li.peel"), "style") else "").contains("82%")
  hold_each(tab, first_recital_holds[4..])
  finish_and_look_back(tab)
  expect tab.is_visible("No slips")
  tab.click("The walk home")
  expect tab.is_visible("Walking home, 1968 · 1 retake") and aims(tab) == perfect
  tab.reload()
  expect tab.texts(css("nav button:first-child")) == ["1968 perfect retaken"]
}

test "playing straight through takes the mark away, and no retake brings it back" {
  tab = begin_first_recital()
  hold_each(tab, first_recital_holds[..4] + [(30_000, 32_000), (33_000, 33_050)])
  finish_and_look_back(tab)
  retake_from(tab, 5)
  hold_each(tab, first_recital_holds[4..])
  finish_and_look_back(tab)
  expect windows()[0] == "1968 perfect retaken"
  for button in ["The walk home", "Try again"] { tab.click(button) }

  hold_each(tab, first_recital_holds)
  finish_and_look_back(tab)
  expect windows()[0] == "1968 perfect"
  tab.click("The walk home")
  expect tab.is_visible("Walking home, 1968") and aims(tab) == perfect
  tab.click("Look back")
  retake_from(tab, 6)
  hold(tab, 33_000, 33_050)
  finish_and_look_back(tab)
  tab.click("The walk home")
  expect tab.is_visible("Walking home, 1968 · 1 retake") and aims(tab) == perfect
  expect windows()[0] == "1968 perfect"
}

test "nothing that's dropped counts, for or against" {
  set_time_limit(120s)
  tab = begin_first_recital()
  hold_each(tab, first_recital_holds)
  finish_and_look_back(tab)
  retake_from(tab, 5)
  hold(tab, 30_000, 32_000)
  play_to(40_000)
  expect Speaker.from == 24_900
  expect Speaker.noises.map(noise => noise.start) == [4500, 7000, 10_500, 18_000, 30_000]
  finish_and_look_back(tab)
  tab.click("The walk home")
  expect aims(tab) == "Toffee still wrapped, Heads turned once, She hums 21 of 22 notes"

  // Measuring moves the test to Chromium, where the second click lands on the picture.
  for button in ["Look back", "1. Twist round 1, 4.5 s"] { tab.click(button) }

  button = tab.bounding_box("Take it from here")
  tab.double_click("Take it from here")
  expect button.overlaps(tab.bounding_box(css("#chapel")))
  play_to(40_000)
  expect Speaker.from == 1500 and Speaker.noises.is_empty()
  finish_and_look_back(tab)
  tab.click("The walk home")
  expect tab.is_visible("Walking home, 1968 · 2 retakes")
  expect aims(tab) == "Toffee still wrapped, Nobody turned round, She hums 22 of 22 notes"
  expect windows()[0] == "1968 perfect"
}

test "a creak's slip chooses its move, and a kept move creaks and holds up the next twist" {
  tab = begin_recital_of(1985)
  hold_each(tab, [(3200, 3400), (3700, 4000)])
  finish_and_look_back(tab)
  expect tab.texts(css(".slips li")) == ["A creak had no cover round 1, 4.85 s"]
  tab.click(css(".slips button"))
  tab.click("Take it from here")
  expect Speaker.from == 700
  for time in [2000, 3300, 3600, 6500] { hold(tab, time, time + 50) }

  expect Speaker.noises.map(noise => (noise.kind, noise.start))
    == [(:crackle, 3200), (:creak, 4250), (:crackle, 6500), (:creak, 7400)]
  finish_and_look_back(tab)
  expect tab.texts(css(".moves label")) == ["1. Twist round 1, 3.2 s", "2. Twist round 1, 6.5 s"]
  tab.click("The walk home")
  expect aims(tab) == "Toffee still wrapped, Nobody turned round, She hums 17 of 17 notes"
}

test "no pause or interruption alters a kept move" {
  tab = begin_recital_of(1977)
  hold_each(tab, [(3600, 6100), (7000, 7500)])
  finish_and_look_back(tab)
  retake_from(tab, 2)
  play_to(5000)
  if each(true, false) { tab.click("Pause") } else { stop_sound() }

  give_sound_back()
  tab.click("Carry on")
  hold(tab, 9100, 11_000)
  expect Speaker.from == 4000 and tab.count(css("li.current:nth-child(2)")) == 1
  expect Speaker.noises.map(noise => (noise.start, noise.end)) == [(3600, 6100), (9100, 10_900)]
  finish_and_look_back(tab)
  tab.click("The walk home")
  expect aims(tab) == "Toffee still wrapped, Nobody turned round, She hums 37 of 37 notes"
}

test "a retake replaces an old album's window only if it's better" {
  set_time_limit(120s)
  tab = open_album([
    SavedWindow { year: 1968, notes: 22, is_unwrapped: true },
    SavedWindow { year: 1972, notes: recitals[1].piece.tune.size - 1, is_unwrapped: true },
  ])
  expect windows() == ["1968 perfect", "1972 1 gap"]
  tab.click("1968 perfect")
  for recital in recitals[..2] {
    holds = perfect_holds(recital)
    tab.click("Begin")
    hold_each(tab, holds[..2])
    finish_and_look_back(tab)
    retake_from(tab, 2)
    hold_each(tab, holds[1..])
    finish_and_look_back(tab)
    tab.click("The walk home")
    expect tab.is_visible("Walking home, {recital.year()} · 1 retake") and aims_met(tab).size == 3
    tab.click("The years pass")
  }

  expect windows() == ["1968 perfect", "1972 perfect retaken"]
}

test "an abandoned retake leaves the album alone, and the next evening is a fresh one" {
  tab = begin_first_recital()
  hold_each(tab, first_recital_holds)
  finish_and_look_back(tab)
  album = tab.stored(:local, "toffee-album")
  retake_from(tab, 5)
  hold(tab, 30_000, 32_000)
  tab.click("Pause")
  for button in each(["Start again"][..], ["Programme", "Begin"][..]) { tab.click(button) }

  expect Speaker.from == 0 and Speaker.noises.is_empty()
  expect tab.stored(:local, "toffee-album") == album
  play_to(0)
  tab.click(css("#chapel"))
  finish_and_look_back(tab)
  tab.click("The walk home")
  expect tab.is_visible("Walking home, 1968")
  expect aims(tab) == "Toffee still wrapped, Heads turned once, She hums 22 of 22 notes"
}

test "a press counts from the music's start and the last kept release, however long it's held" {
  set_time_limit(120s)
  Speaker.lag = 40

  // Each case has a move to keep, the press to drop, and when a key and a pointer first count.
  (kept, dropped, for_key, for_pointer) =
    each(((1000, 1200), 7000, 4000, 4500), ((3600, 6100), 7000, 6100, 6100), ((0, 0), 2000, 0, 500))

  tab = begin_recital_of(1977)
  hold_each(tab, [(kept.0 - 40, kept.1 - 40), (dropped - 40, dropped)])
  finish_and_look_back(tab)
  retake_from(tab, 2)

  // A pause before the music starts mustn't shorten the pointer's wait.
  for button in ["Pause", "Carry on"] { tab.click(button) }

  (is_key, offset) = (each(true, false), each(-1, 0))
  time = (if is_key { for_key } else { for_pointer }) + offset
  play_to(time - 40)
  tab.hover(css("#chapel"))
  if is_key { tab.key_down("space") } else { tab.pointer_down() }

  play_to(time + 700)
  if is_key { tab.key_repeat("space") }
  if is_key { tab.key_up("space") } else { tab.pointer_up() }

  expect Speaker.noises[0].end == max(kept.1, kept.0 + 150)
  expect Speaker.noises.get(1)?.start == (if offset == 0 { some(time) } else { none })
}

fn picture(tab: BrowserTab) -> Text {
  counts = [
    ".heart", ".pane.clear", ".scratch", ".turned", ".petal.kept", ".noisy", ".aim", ".interrupted",
  ].map(part => "{tab.count(css(part))} {part}")
  peel = tab.attribute(css("li.peel"), "style") else ""
  (counts + tab.texts(css("header span, li.current")) + [peel]).join(", ")
}

test "kept moves look as they did" {
  tab = begin_recital_of(1985)
  hold_each(tab, [(3200, 3400), (6500, 6550), (19_300, 19_500)])
  var first_take = List<(Int, Text)>()
  for time in 33_000..36_500 by 250 {
    play_to(time)
    if time is 33_000 | 34_500 { tab.key_down("space") }
    if time is 34_000 | 35_000 { tab.key_up("space") }
    if time >= 33_500 { first_take.push((time, picture(tab))) }
  }

  hold(tab, 36_500, 36_600)
  finish_and_look_back(tab)
  retake_from(tab, 6)
  expect Speaker.heard < 33_500 and picture(tab) == first_take[0].1
  for (time, seen) in first_take {
    play_to(time)
    expect picture(tab) == seen
    expect tab.is_visible("Your earlier moves are playing themselves") == (time < 35_000)
  }
}

test "a retake can be had by keyboard alone" {
  set_time_limit(120s)
  tab = begin_first_recital()
  hold_each(tab, [(4500, 4550), (6000, 6050)])
  finish_and_look_back(tab)
  expect tab.is_focused(css("h2")) and tab.is_disabled("Take it from here")

  for _ in 0..8 {
    if not tab.is_focused(css(".slips button")) { tab.press("tab") }
  }

  // These choose the slip, and then the move before its own.
  for key in ["space", "tab", "up", "tab", each("space", "enter")] { tab.press(key) }

  expect Speaker.from == 1500 and Speaker.noises.is_empty()
}

test "an upright phone has room for the glass and the retake, however many slips there are" {
  set_time_limit(120s)
  tab = test_tabs.open_blank_tab()
  tab.add_touch_screen()
  tab.visit("/")
  for button in ["Take your seat", "Begin"] { tab.click(button) }

  hold_each(tab, List.filled_by(8, i => (500 * i, 500 * i + 50)))
  finish_and_look_back(tab)
  tab.resize(360, 640)
  for target in ["header button", "figure", "footer button"] {
    box = tab.bounding_box(css(target))
    expect box.x >= 0.0 and box.x + box.width <= 360.0 and box.y + box.height <= 640.0
  }

  zoom = tab.bounding_box("Zoom in")
  for target in [".key", ".printed"] { expect not zoom.overlaps(tab.bounding_box(css(target))) }

  expect not tab.overflows_horizontally(css(".pages"))
  retake_from(tab, 8)
  expect Speaker.from == 500
}
