import test_tabs { css, wait }
import ./helpers {
  FakeSpeaker, begin_first_recital, begin_recital_of, give_sound_back, play_to, play_to_the_end,
  stop_sound,
}
import ./rules/listening { Noise }
import ./sound/speaker { Speaker }

with test_tabs, Speaker = FakeSpeaker {}

test "a recital waits for the player, even if the browser gives its sound back" {
  tab = begin_first_recital()
  play_to(1400)
  stop_sound()
  expect tab.is_visible("The bow waits")
  wait(2s)
  give_sound_back()
  wait(1m)
  expect tab.is_visible("The bow waits") and Speaker.is_paused
  tab.click("Carry on")
  play_to_the_end()
  expect tab.is_visible("Nobody turned round") and tab.is_visible("She hums 22 of 22 notes")
}

test "the wrapper is let go when the browser stops the sound" {
  tab = begin_recital_of(1985)
  play_to(3200)
  tab.key_down("space")
  play_to(3400)
  stop_sound()
  tab.key_repeat("space")
  tab.key_up("space")
  give_sound_back()
  tab.click("Carry on")
  play_to(6000)
  expect Speaker.noises == [
    Noise { kind: :crackle, start: 3200, end: 3380 },
    Noise { kind: :creak, start: 4250, end: 4410 },
  ]
  play_to_the_end()
  expect tab.is_visible("Nobody turned round") and tab.is_visible("She hums 17 of 17 notes")
}

test "no press counts while the sound is still withheld" {
  tab = begin_first_recital()
  play_to(1400)
  stop_sound()
  tab.click("Carry on")
  wait(1s)
  expect not tab.is_visible("The bow waits")
  tab.press("space")
  give_sound_back()
  play_to(2000)
  expect Speaker.noises.is_empty()
  play_to_the_end()
  expect tab.is_visible("Nobody turned round")
}

test "a demonstration that's interrupted is still perfect" {
  tab = begin_recital_of(1977)
  for button in ["Pause", "Programme", "Show me how"] { tab.click(button) }

  play_to(10_000)
  stop_sound()
  expect tab.is_visible("The bow waits")
  give_sound_back()
  tab.click("Carry on")
  play_to_the_end()
  expect tab.texts(css(".verdict li"))
    == ["Toffee unwrapped", "Nobody turned round", "She hums 37 of 37 notes"]
}
