import test_tabs { css, open_tab }
import ./helpers {
  FakeSpeaker, begin_first_recital, begin_recital_of, hold, play_to, play_to_the_end,
}
import ./rules/listening { Noise }

with test_tabs, Speaker = FakeSpeaker {}

test "a tap crackles, and clears the pane that it covers" {
  tab = begin_first_recital()
  play_to(4500)
  expect tab.count(css(".pane.lit")) == 1 and tab.count(css(".pane.clear")) == 0
  tab.press("space")
  expect Speaker.noises == [Noise { kind: :crackle, start: 4500, end: 4680 }]
  expect tab.count(css(".pane.clear")) == 1 and tab.count(css(".pane.lit.clear")) == 1
}

test "a noise in a silence turns heads for a while, and more of them the second time" {
  tab = begin_first_recital()
  play_to(500)
  tab.press("space")
  play_to(600)
  expect tab.count(css(".listener.turned")) == 14
  play_to(2600)
  expect tab.count(css(".listener.turned")) == 0
  tab.press("space")
  play_to(2700)
  expect tab.count(css(".listener.turned")) == 22
}

test "the page says what the wrapper needs next, and shows how far a peel has got" {
  tab = begin_first_recital()
  expect tab.texts(css(".next-move li")) == ["tap", "tap", "hold", "tap"]
  expect tab.is_visible("Tap to twist, under the broadest panes")
  hold(tab, 4500, 4550)
  play_to(7000)
  tab.key_down("space")
  play_to(7500)
  expect tab.is_visible("Let go")
  tab.key_up("space")
  expect tab.is_visible("Hold to peel, under a middling or broad pane")

  // Finding the edge takes 150 ms, which leaves 900 of the 4500 that the peel needs.
  hold(tab, 10_500, 11_550)
  expect (tab.attribute(css("li.peel"), "style") else "").contains("20%")
  hold(tab, 18_000, 22_000)
  expect tab.count(css(".gran.chewing")) == 0
  hold(tab, 33_000, 33_050)
  expect tab.count(css(".gran.interrupted")) == 1
  play_to(35_000)
  expect tab.is_visible("She has it. Now just listen.") and tab.count(css(".gran.chewing")) == 1
}

test "a louder note has a broader pane, and a longer one has a taller pane" {
  tab = begin_first_recital()
  play_to(1000)
  expect tab.count(css(".pane")) == 3
  for (width, height) in [(60, 116.25), (60, 38.75), (300, 155.0)] {
    expect tab.count(css(".lead[width='{width}'][height='{height}']")) == 1
  }
}

test "with a slow speaker, a tap is marked and judged where it sounds" {
  Speaker.lag = 200
  tab = begin_first_recital()

  // The strong note is heard until 5480, so this crackle would have fitted with no lag.
  play_to(5300)
  expect tab.attribute(css(".aim.crackle"), "transform") == "translate(0 422.5)"
  tab.press("space")
  play_to(5700)
  expect Speaker.noises == [Noise { kind: :crackle, start: 5500, end: 5680 }]
  expect tab.count(css(".scratch.noticed")) == 1 and tab.count(css(".listener.turned")) > 0
}

test "a note that was spent the first time round comes back with a heart" {
  tab = begin_first_recital()
  is_spent = each(true, false)
  if is_spent { hold(tab, 7000, 7050) }
  play_to(26_800)
  expect tab.count(css(".heart")) == tab.count(css(".lit .heart"))
  expect (tab.count(css(".heart")) == 1) == is_spent
}

test "a note has no heart if it will come again, however long that takes" {
  // Each note of Greensleeves comes back after 22 s.
  tab = begin_recital_of(1977)
  play_to(5000)
  expect tab.count(css(".pane")) == 10 and tab.count(css(".heart")) == 0
}

test "a note that's played only once has a heart until it's covered" {
  tab = begin_recital_of(1996)
  play_to(27_600)
  expect tab.count(css(".pane")) == 7 and tab.count(css(".heart")) == 7
  tab.press("space")
  expect tab.count(css(".heart")) == 6 and tab.count(css(".lit .heart")) == 0
}

test "the programme shows the solo and the wrapper, and Escape puts it away" {
  tab = open_tab("/")
  tab.click("Take your seat")
  expect tab.is_visible("Winter recital, 1968 · you are 7")
  expect tab.texts(css("p.sweet"))
    == ["Butter toffee in waxed paper: twist, twist, peel for 4.5 s, twist."]
  for (row, strong, firm, soft) in [(1, 3, 5, 14), (2, 6, 6, 10)] {
    expect tab.count(css(".score g:nth-child({row}) [height='22']")) == strong
    expect tab.count(css(".score g:nth-child({row}) [height='13']")) == firm
    expect tab.count(css(".score g:nth-child({row}) [height='4']")) == soft
  }

  tab.press("escape")
  expect tab.is_visible("Take your seat")
}

test "the space bar begins the recital, and a second press straight after makes no noise" {
  tab = open_tab("/")
  tab.press("space")
  tab.press("space")
  expect Speaker.cues.size == 45
  tab.press("space")
  expect Speaker.noises.is_empty()
}

test "a browser with no sound is told so" {
  Speaker.has_sound = false
  tab = begin_first_recital()
  expect tab.is_visible("This browser can’t make sound, so the recital can’t begin.")
}

test "the signs count the rounds, and the notes that have been heard cleanly" {
  tab = begin_first_recital()
  hold(tab, 4500, 4550)
  play_to(7000)
  expect tab.is_visible("Round 1 of 2") and tab.is_visible("4 of 22 notes heard")
  expect tab.count(css(".petal.kept")) == 4
  play_to(25_000)
  expect tab.is_visible("Round 2 of 2") and tab.is_visible("21 of 22 notes heard")
  play_to(25_400)
  expect tab.is_visible("22 of 22 notes heard")
}

test "a phone shows the whole of the broadest pane, and of the wrapper's steps" {
  tab = begin_first_recital()
  tab.resize(360, 640)
  play_to(4500)
  for target in [".pane.lit", ".next-move ol"] {
    box = tab.bounding_box(css(target))
    expect box.x >= 0.0 and box.x + box.width <= 360.0 and box.y + box.height <= 640.0
  }
}

test "an upright phone shows the whole breadth of you and Gran" {
  set_time_limit(120s)
  tab = begin_recital_of(1985)
  tab.resize(360, 800)
  for target in [".gran", ".you"] {
    box = tab.bounding_box(css(target))
    expect box.x >= 0.0 and box.x + box.width <= 360.0
  }
}

test "you look your age, in the pew and on the way home" {
  tab = begin_first_recital()
  for number, look in ["child", "child", "young", "young", "grown", "graying", "graying"] {
    if number > 0 {
      for button in ["The years pass", "Begin"] { tab.click(button) }
    }

    expect tab.count(css("#chapel .you.{look}")) == 1
    play_to_the_end()
    expect tab.count(css(".you.{look}")) == 1
  }
}

test "clicking about at random breaks nothing" {
  set_time_limit(120s)
  tab = begin_first_recital()
  play_to(each(4500, 60_000))
  tab.set_frame_rate(2)
  expect tab.run_random_steps(30) succeeds
}
