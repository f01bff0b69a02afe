import test_tabs { css }
import ./helpers {
  FakeSpeaker, begin_first_recital, begin_recital_of, hold, play_to, play_to_the_end,
}
import ./rules/listening { Noise }
import ./sound/speaker { Speaker }

with test_tabs, Speaker = FakeSpeaker {}

test "a double click on Carry on makes no noise" {
  tab = begin_first_recital()
  play_to(2400)
  tab.click("Pause")

  // Measuring moves the test to Chromium, where the second click lands on what's under the button.
  expect tab.bounding_box("Carry on").overlaps(tab.bounding_box(css("#chapel")))
  tab.double_click("Carry on")
  expect Speaker.noises.is_empty()
  play_to_the_end()
  expect tab.is_visible("Nobody turned round") and tab.is_visible("She hums 22 of 22 notes")
}

test "a finger counts from 500 ms after a pause" {
  tab = begin_first_recital()
  play_to(4400)
  for button in ["Pause", "Carry on"] { tab.click(button) }

  play_to(4899)
  tab.tap(css("#chapel"))
  expect Speaker.noises.is_empty()
  play_to(4900)
  tab.tap(css("#chapel"))
  expect Speaker.noises == [Noise { kind: :crackle, start: 4900, end: 5080 }]
  expect tab.count(css("li.current:nth-child(2)")) == 1
  play_to_the_end()
  expect tab.is_visible("Nobody turned round")
}

test "a press that's too soon after a pause is ignored, however long it's held" {
  tab = begin_recital_of(1985)
  play_to(3000)
  for button in ["Pause", "Carry on"] { tab.click(button) }

  play_to(3200)
  tab.hover(css("#chapel"))
  tab.pointer_down()
  play_to(3800)
  tab.pointer_up()
  expect tab.count(css("li.current:first-child")) == 1
  play_to(6000)
  expect Speaker.noises.is_empty()
}

test "the space bar can hurry back to a peel" {
  tab = begin_recital_of(1977)
  play_to(3600)
  tab.key_down("space")
  play_to(4600)
  tab.click("Pause")
  tab.key_up("space")
  tab.click("Carry on")
  hold(tab, 4700, 5500)
  expect Speaker.noises == [
    Noise { kind: :rustle, start: 3600, end: 4600 },
    Noise { kind: :rustle, start: 4700, end: 5500 },
  ]
  play_to_the_end()
  expect tab.is_visible("Nobody turned round") and tab.is_visible("She hums 37 of 37 notes")
}
