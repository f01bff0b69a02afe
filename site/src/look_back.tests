import test_tabs { css }
import ./helpers {
  FakeSpeaker, aims, begin_first_recital, begin_recital_of, finish_and_look_back, hold, hold_each,
  play_to, play_to_the_end, revisit,
}
import ./sound/speaker { Speaker }

with test_tabs, Speaker = FakeSpeaker {}

const clumsy_holds = [(4200, 4250), (6000, 6050), (25_400, 25_800)]

test "the glass shows each noise in its round, and marks a lost note in every round" {
  tab = begin_first_recital()
  hold_each(tab, clumsy_holds + [(27_900, 28_200)])
  finish_and_look_back(tab)
  for (round, crackles, rustles, noticed) in [(1, 2, 0, 2), (2, 0, 2, 1)] {
    within = ".round:nth-of-type({round})"
    expect tab.count(css("{within} .pane")) == 22
    expect tab.count(css("{within} .noise.crackle")) == crackles
    expect tab.count(css("{within} .noise.rustle")) == rustles
    expect tab.count(css("{within} .noise.noticed")) == noticed
    expect tab.texts(css("{within} .lost")) == ["4"]
  }
}

test "the chosen move's line is drawn over its noise, but behind a lost note's heart" {
  tab = begin_first_recital()
  hold_each(tab, [(7300, 7350), (27_150, 27_200)])
  finish_and_look_back(tab)
  tab.click(css(".moves label:nth-of-type({each(1, 2)}) input"))
  expect tab.count(css(".chosen")) == 1 and tab.count(css(".chosen ~ g .noise")) == 0
  expect tab.texts(css(".chosen ~ g .lost")) == ["6"]
}

test "a noise is drawn just where it sounded on its pane, at any zoom" {
  set_time_limit(120s)
  tab = begin_first_recital()

  // The note lasts from 4240 to 5480, so this begins a quarter of the way up.
  hold(tab, 4550, 4600)
  finish_and_look_back(tab)
  if each(false, true) {
    tab.click("Zoom in")
    test_tabs.wait(1s)
  }

  pane = tab.bounding_box(css(".pane.clear .light-0 .facet"))
  noise = tab.bounding_box(css(".noise rect"))
  middle = (pane.y + pane.height - noise.y - noise.height / 2.0) / pane.height
  expect (4240.0 + 1240.0 * middle).round() == 4640.0
}

test "noises in either hush are shown, and one that crosses into the next round is in both" {
  tab = begin_recital_of(1985)
  hold_each(tab, [(0, 50), (500, 550), (18_500, 19_500)])
  play_to(51_000)
  tab.key_down("space")
  play_to(51_450)
  tab.key_up("space")
  finish_and_look_back(tab)
  expect [1, 2, 3].map(round => tab.count(css(".round:nth-of-type({round}) .noise"))) == [5, 2, 2]
}

test "the button or Escape goes back to the same walk home" {
  tab = begin_first_recital()
  hold_each(tab, clumsy_holds)
  finish_and_look_back(tab)
  if each(true, false) { tab.click("The walk home") } else { tab.press("escape") }

  expect aims(tab) == "Toffee still wrapped, Heads turned 3 times, She hums 21 of 22 notes"
}

test "the slips are listed in order, with what's left of the wrapper" {
  tab = begin_first_recital()
  hold_each(tab, clumsy_holds)
  finish_and_look_back(tab)
  expect tab.texts(css(".slips li")) == [
    "A crackle was early by 40 ms round 1, 4.2 s",
    "A crackle had no cover round 1, 6.0 s",
    "A rustle had no cover round 2, 25.4 s",
    "Note 4 was lost round 2, 25.4 s",
  ]
  expect tab.is_visible("4 slips") and tab.texts(css(".lost")) == ["4", "4"]
  expect tab.texts(css(".left")) == ["Left to unwrap: 4.25 s of peeling and one twist."]
}

test "sitting still leaves no noises, no slips and the whole wrapper" {
  (year, left) =
    each((1968, "4.5 s of peeling and three twists"), (1977, "11.0 s of peeling and one twist"))
  tab = begin_recital_of(year)
  finish_and_look_back(tab)
  expect tab.is_visible("No slips") and tab.count(css(".noise, .lost, .slips li")) == 0
  expect tab.texts(css(".left")) == ["The whole wrapper is left: {left}."]
  expect not tab.is_visible("Take it from here")
}

test "a demonstration can be looked back on, but not retaken" {
  tab = begin_recital_of(2005)
  for button in ["Pause", "Programme", "Show me how"] { tab.click(button) }

  sounded = Speaker.noises.size
  finish_and_look_back(tab)
  expect sounded >= 12 and tab.count(css(".noise")) == sounded
  expect tab.is_visible("No slips") and tab.count(css(".noticed, .lost, .left")) == 0
  expect not tab.is_visible("Take it from here") and tab.count(css(".moves")) == 0
}

test "a note is lost though its twin in a later bar was heard" {
  tab = revisit(1968)
  tab.click("Begin")
  hold_each(tab, [(4500, 4550), (24_300, 24_350)])
  play_to_the_end()
  expect aims(tab) == "Toffee still wrapped, Heads turned once, She hums 21 of 22 notes"
  tab.click("Look back")
  expect tab.texts(css(".slips li"))
    == ["A crackle had no cover round 2, 24.3 s", "Note 3 was lost round 2, 24.3 s"]
}
