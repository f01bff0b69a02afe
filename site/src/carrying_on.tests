import test_tabs { BrowserTab, css }
import ./helpers {
  FakeSpeaker, aims, begin_first_recital, begin_recital_of, hold, play_to, play_to_the_end,
}
import ./rules/listening { Noise }
import ./sound/speaker { Speaker }

with test_tabs, Speaker = FakeSpeaker {}

test "a double click on Carry on makes no noise" {
  tab = begin_first_recital()
  play_to(2400)
  tab.click("Pause")

  // Measuring moves the test to Chromium, where the second click lands on what's under the button.
  expect tab.bounding_box("Carry on").overlaps(tab.bounding_box(css("#chapel")))
  tab.double_click("Carry on")
  expect Speaker.noises.is_empty()
  play_to_the_end()
  expect aims(tab) == "Toffee still wrapped, Nobody turned round, She hums 22 of 22 notes"
}

test "a finger counts from 500 ms after a pause" {
  tab = begin_first_recital()
  play_to(4400)
  for button in ["Pause", "Carry on"] { tab.click(button) }

  play_to(4899)
  tab.tap(css("#chapel"))
  expect Speaker.noises.is_empty()
  play_to(4900)
  tab.tap(css("#chapel"))
  expect Speaker.noises == [Noise { kind: :crackle, start: 4900, end: 5080 }]
  expect tab.count(css("li.current:nth-child(2)")) == 1
  play_to_the_end()
  expect tab.is_visible("Nobody turned round")
}

test "a press that's too soon after a pause is ignored, however long it's held" {
  tab = begin_recital_of(1985)
  play_to(3000)
  for button in ["Pause", "Carry on"] { tab.click(button) }

  play_to(3200)
  tab.hover(css("#chapel"))
  tab.pointer_down()
  play_to(3800)
  tab.pointer_up()
  expect tab.count(css("li.current:first-child")) == 1
  play_to(6000)
  expect Speaker.noises.is_empty()
}

test "the space bar can hurry back to a peel" {
  tab = begin_recital_of(1977)
  play_to(3600)
  tab.key_down("space")
  play_to(4600)
  tab.click("Pause")
  tab.key_up("space")
  tab.click("Carry on")
  hold(tab, 4700, 5500)
  expect Speaker.noises == [
    Noise { kind: :rustle, start: 3600, end: 4600 },
    Noise { kind: :rustle, start: 4700, end: 5500 },
  ]
  play_to_the_end()
  expect aims(tab) == "Toffee still wrapped, Nobody turned round, She hums 37 of 37 notes"
}

fn end_pause(tab: BrowserTab, way: Str) {
  match way {
    "escape" | "enter" | "space" => tab.press(way)
    button => tab.click(button)
  }
}

test "however a pause ends, the picture counts from just 500 ms later, and the space bar at once" {
  set_time_limit(120s)
  Speaker.lag = each(0, 200)
  tab = begin_first_recital()
  way = each("Carry on", "Start again", "escape", "enter", "space")

  // Each pause has its own 500 ms.
  for time in [1000, 1300] {
    play_to(time)
    tab.click("Pause")
    end_pause(tab, way)
  }

  (delay, is_key) = each((0, false), (499, false), (500, false), (600, false), (0, true))
  play_to(Speaker.heard + delay)
  if is_key { tab.press("space") } else { tab.click(css("#chapel")) }

  start = Speaker.heard + Speaker.lag
  counts = start >= 0 and (is_key or delay >= 500)
  expect Speaker.noises.first()?.start == (if counts { some(start) } else { none })
}

test "a press that's ignored neither blocks the space bar nor lets go for it" {
  tab = begin_recital_of(1977)
  play_to(3600)
  for button in ["Pause", "Carry on"] { tab.click(button) }

  tab.hover(css("#chapel"))
  tab.pointer_down()
  tab.key_down("space")
  play_to(4200)
  tab.pointer_up()
  play_to(4600)
  tab.key_up("space")
  expect Speaker.noises == [Noise { kind: :rustle, start: 3600, end: 4600 }]
}

test "a pause in one recital costs no presses in the next" {
  tab = begin_first_recital()
  play_to(4400)
  for button in ["Pause", "Carry on"] { tab.click(button) }

  play_to_the_end()
  tab.click("Try again")
  play_to(each(0, 4500))
  tab.click(css("#chapel"))
  expect Speaker.noises.size == 1
}

test "clicks outside the card leave it up and make no noise, and Escape still carries on" {
  tab = begin_first_recital()
  play_to(2400)
  tab.point_at(css("#chapel"), 0.0, 100.0)
  tab.press("escape")
  for _ in 0..2 {
    tab.pointer_down()
    tab.pointer_up()
  }

  expect Speaker.is_paused and tab.is_visible("The bow waits")
  tab.press("escape")
  expect not Speaker.is_paused and Speaker.noises.is_empty()
}
