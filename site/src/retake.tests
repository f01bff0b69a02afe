import test_tabs { BrowserTab, css, open_tab }
import ./helpers {
  FakeSpeaker, begin_first_recital, begin_recital_of, finish_and_look_back, first_recital_holds,
  hold, play_to, retake_from,
}
import ./sound/speaker { Speaker }

with test_tabs, Speaker = FakeSpeaker {}

const perfect = "Toffee unwrapped, Nobody turned round, She hums 22 of 22 notes"

// Goes from looking back to the walk home, and reads it.
fn verdict(tab: BrowserTab) -> Text {
  tab.click("The walk home")
  tab.texts(css(".verdict h2, .verdict li")).join(", ")
}

fn windows() -> List<Text> {
  tab = open_tab("/")
  captions = tab.texts(css("nav button:nth-child(-n + 2)"))
  tab.close()
  captions
}

test "a slip can be mended, and the album says that it was" {
  tab = begin_first_recital()
  finish_and_look_back(tab, first_recital_holds[..4] + [(30_000, 32_000), (33_000, 33_050)])
  slips: List<Text> = [
    "Note 11 was lost round 2, 30.28 s",
    "A rustle ran over by 570 ms round 2, 30.38 s",
  ]
  expect tab.texts(css(".slips li")) == slips
  tab.click(each(slips))
  tab.click("Take it from here")
  expect Speaker.from == 27_000

  // That's 3.7 s of the peel's 4.5 s.
  expect tab.count(css("li.current:nth-child(3)")) == 1
  expect (tab.attribute(css("li.peel"), "style") else "").contains("82%")
  finish_and_look_back(tab, first_recital_holds[4..])
  expect tab.is_visible("No slips")
  expect verdict(tab) == "Walking home, 1968 · 1 retake, {perfect}"
  tab.reload()
  expect tab.texts(css("nav button:first-child")) == ["1968 perfect retaken"]
}

test "playing straight through takes the mark away, and no retake brings it back" {
  tab = begin_first_recital()
  finish_and_look_back(tab, first_recital_holds[..4] + [(30_000, 32_000), (33_000, 33_050)])
  retake_from(tab, 5)
  finish_and_look_back(tab, first_recital_holds[4..])
  expect windows()[0] == "1968 perfect retaken"
  for button in ["The walk home", "Try again"] { tab.click(button) }

  finish_and_look_back(tab, first_recital_holds)
  expect windows()[0] == "1968 perfect" and verdict(tab) == "Walking home, 1968, {perfect}"
  tab.click("Look back")
  retake_from(tab, 6)
  finish_and_look_back(tab, [(33_000, 33_050)])
  expect verdict(tab) == "Walking home, 1968 · 1 retake, {perfect}"
  expect windows()[0] == "1968 perfect"
}

test "nothing that's dropped counts, for or against" {
  set_time_limit(120s)
  tab = begin_first_recital()
  finish_and_look_back(tab, first_recital_holds)
  retake_from(tab, 5)
  hold(tab, 30_000, 32_000)
  play_to(40_000)
  expect Speaker.from == 24_900
  expect Speaker.noises.map(noise => noise.start) == [4500, 7000, 10_500, 18_000, 30_000]
  finish_and_look_back(tab, [])
  expect verdict(tab).ends_with("Toffee still wrapped, Heads turned once, She hums 21 of 22 notes")

  // Measuring moves the test to Chromium, where the second click lands on the picture.
  for button in ["Look back", "1. Twist round 1, 4.5 s"] { tab.click(button) }

  button = tab.bounding_box("Take it from here")
  tab.double_click("Take it from here")
  expect button.overlaps(tab.bounding_box(css("#chapel")))
  play_to(40_000)
  expect Speaker.from == 1500 and Speaker.noises.is_empty()
  finish_and_look_back(tab, [])
  expect verdict(tab)
    .ends_with("2 retakes, Toffee still wrapped, Nobody turned round, She hums 22 of 22 notes")
  expect windows()[0] == "1968 perfect"
}

test "a creak's slip chooses its move, and a kept move creaks and holds up the next twist" {
  tab = begin_recital_of(1985)
  finish_and_look_back(tab, [(3200, 3400), (3700, 4000)])
  expect tab.texts(css(".slips li")) == ["A creak had no cover round 1, 4.85 s"]
  tab.click(css(".slips button"))
  tab.click("Take it from here")
  expect Speaker.from == 700
  for time in [2000, 3300, 3600, 6500] { hold(tab, time, time + 50) }

  expect Speaker.noises.map(noise => (noise.kind, noise.start))
    == [(:crackle, 3200), (:creak, 4250), (:crackle, 6500), (:creak, 7400)]
  finish_and_look_back(tab, [])
  expect tab.texts(css(".moves label")) == ["1. Twist round 1, 3.2 s", "2. Twist round 1, 6.5 s"]
  expect verdict(tab).ends_with("Nobody turned round, She hums 17 of 17 notes")
}
