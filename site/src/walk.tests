import test_tabs { BrowserTab, css, open_tab }
import ./helpers {
  FakeSpeaker, aims, aims_met, begin_first_recital, first_recital_holds, hold, hold_each, perfect,
  play_to, play_to_the_end, revisit,
}
import ./rules/pieces { largo }
import ./sound/speaker { Cue, Speaker }

with test_tabs, Speaker = FakeSpeaker {}

test "after a perfect recital she hums the whole tune" {
  tab = begin_first_recital()
  expect Speaker.cues[..44] == largo.notes.map(note => Cue.bowed(note))
  hold_each(tab, first_recital_holds)
  play_to_the_end()
  expect aims(tab) == perfect and aims_met(tab).size == 3
  expect tab.has_text(css(".remark"), "You can come again next year")
  expect tab.count(css(".petal.kept")) == 22 and tab.count(css(".hub.kept")) == 1
  expect Speaker.cues == largo.tune.map(tone => Cue.hummed(tone, :gran))
}

test "a note that's covered both times is a gap in the humming, and a clear pane" {
  tab = begin_first_recital()

  // These fall on the tune's sixth note, which she would hum from 3720 to 4960.
  hold(tab, 7000, 7050)
  hold(tab, 26_800, 26_850)
  play_to_the_end()
  expect aims(tab) == "Toffee still wrapped, Nobody turned round, She hums 21 of 22 notes"
  expect aims_met(tab) == ["Nobody turned round"]
  expect tab.count(css(".petal.clear")) == 1 and tab.count(css(".hub.kept")) == 0

  if each(false, true) { tab.click("Hum it again") }
  expect Speaker.cues == (largo.tune[..5] + largo.tune[6..]).map(tone => Cue.hummed(tone, :gran))
  play_to(4000)
  expect tab.count(css(".petal.clear.lit")) == 1 and tab.count(css(".hum.sounding")) == 0
  play_to(5200)
  expect tab.count(css(".petal.kept.lit")) == 1 and tab.count(css(".hum.sounding")) == 1
}

test "trying again starts with a fresh toffee and a clean record" {
  tab = begin_first_recital()
  hold(tab, 500, 550)
  hold(tab, 1500, 1550)
  play_to_the_end()
  expect tab.is_visible("Heads turned twice")
  tab.click("Try again")
  expect tab.is_visible("Tap to twist, under the broadest panes")
  hold(tab, 500, 550)
  play_to_the_end()
  expect tab.is_visible("Heads turned once")
}

test "on a short phone, the verdict covers none of Gran" {
  set_time_limit(120s)
  tab = begin_first_recital()
  hold_each(tab, first_recital_holds)
  play_to_the_end()
  tab.resize(360, 560)
  (pavement, verdict) = (tab.bounding_box(css(".pavement")), tab.bounding_box(css(".verdict")))
  expect pavement.y + pavement.height <= verdict.y and tab.bounding_box(css(".stone")).y >= 0.0
}

fn remark(tab: BrowserTab) -> Text { tab.texts(css(".remark")).join("") }

test "if you sit still, the toffee will keep" {
  (year, handbags, words) = each(
    (1968, 0, "“Never mind,” she says. “It’ll keep.”"),
    (2006, 1, "You put it back in your pocket. It’ll keep."),
  )
  tab = revisit(year)
  tab.click("Begin")
  expect tab.count(css("#chapel .handbag")) == handbags
  play_to_the_end()
  expect remark(tab) == words
}

// With an empty album, this is README.md's example.
test "if she has the toffee and the tune, she remarks on the heads that turned" {
  tab = if each(true, false) { revisit(1968) } else { open_tab("/") }
  if tab.is_visible("Take your seat") { tab.click("Take your seat") }
  tab.click("Begin")
  hold_each(tab, [
    (500, 550), (7000, 7050), (10_500, 12_200), (18_000, 20_300), (27_900, 29_500),
    (33_000, 33_050),
  ])
  play_to_the_end()
  expect aims(tab) == "Toffee unwrapped, Heads turned once, She hums 22 of 22 notes"
  expect remark(tab) == "“Mrs Pugh had a good look at us,” she says. “It’ll give her an interest.”"
}

test "if the tune has gaps, she remarks on those first, and the album counts them" {
  tab = revisit(1968)
  tab.click("Begin")
  hold_each(tab, [(4500, 4550), (7000, 7050), (23_000, 28_000), (33_000, 33_050)])
  play_to_the_end()
  expect aims(tab) == "Toffee unwrapped, Heads turned once, She hums 20 of 22 notes"
  expect remark(tab) == "“Now how did that bit go?” she says. “I can’t have been listening.”"
  tab.click("All years")
  expect tab.texts(css("nav button:first-child")) == ["1968 2 gaps"]
}

test "alone, you eat the toffee, and think of what she would have done" {
  (last_tap, turns, notes, words) = each(
    (10_200, 6, 22, "People turned round. She would have looked straight back at them."),
    (26_000, 7, 19, "You stop at the gaps, and wait for her to ask how that bit went."),
  )
  tab = revisit(2006)
  tab.click("Begin")
  hold_each(tab, [(500, 550), (1000, 1050), (3000, 8000), (last_tap, last_tap + 50)])
  expect tab.is_visible("It tastes the same.")
  play_to_the_end()
  expect aims(tab) == "Toffee unwrapped, Heads turned {turns} times, You hum {notes} of 22 notes"
  expect remark(tab) == words
}
