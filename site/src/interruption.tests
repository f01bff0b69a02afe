import random
import test_tabs { css, wait }
import ./helpers {
  FakeSpeaker, aims, begin_first_recital, begin_recital_of, give_sound_back, play_to,
  play_to_the_end, stop_sound,
}
import ./rules/listening { Noise }
import ./sound/speaker { Speaker }

with test_tabs, Speaker = FakeSpeaker {}

test "a recital waits for the player, even if the browser gives its sound back" {
  tab = begin_first_recital()
  play_to(1400)
  stop_sound()
  expect tab.is_visible("The bow waits")
  wait(2s)
  give_sound_back()
  wait(1m)
  expect tab.is_visible("The bow waits") and Speaker.is_paused
  tab.click("Carry on")
  play_to_the_end()
  expect aims(tab) == "Toffee still wrapped, Nobody turned round, She hums 22 of 22 notes"
}

test "the wrapper is let go when the browser stops the sound" {
  tab = begin_recital_of(1985)
  play_to(3200)
  tab.key_down("space")
  play_to(3400)
  stop_sound()
  tab.key_repeat("space")
  tab.key_up("space")
  give_sound_back()
  tab.click("Carry on")
  play_to(6000)
  expect Speaker.noises == [
    Noise { kind: :crackle, start: 3200, end: 3380 },
    Noise { kind: :creak, start: 4250, end: 4410 },
  ]
  play_to_the_end()
  expect aims(tab) == "Toffee still wrapped, Nobody turned round, She hums 17 of 17 notes"
}

test "no press counts while the sound is still withheld" {
  tab = begin_first_recital()
  play_to(1400)
  stop_sound()
  tab.click("Carry on")
  wait(1s)
  expect not tab.is_visible("The bow waits")
  tab.press("space")
  give_sound_back()
  play_to(2000)
  expect Speaker.noises.is_empty()
  play_to_the_end()
  expect tab.is_visible("Nobody turned round")
}

test "a demonstration that's interrupted is still perfect" {
  tab = begin_recital_of(1977)
  for button in ["Pause", "Programme", "Show me how"] { tab.click(button) }

  play_to(10_000)
  stop_sound()
  expect tab.is_visible("The bow waits")
  give_sound_back()
  tab.click("Carry on")
  play_to_the_end()
  expect aims(tab) == "Toffee unwrapped, Nobody turned round, She hums 37 of 37 notes"
}

// The last two are the player's, who clicks Pause instead if there's no card to choose from.
type Turn = stop | give_back | stop_briefly | carry_on | start_again

test "in any order of stops and pauses, a press counts just when the music is playing" {
  set_time_limit(120s)

  // This toffee begins with a peel, so every tap that counts rustles.
  tab = begin_recital_of(1977)
  var chance = random.new(u64(each(0..3)))
  var has_card = false, is_withheld = false
  for _ in 0..60 {
    turn = Turn.all[chance.below(Turn.all.size)]
    match turn {
      :stop | :stop_briefly => {
        has_card = has_card or not is_withheld
        is_withheld = turn == :stop
        stop_sound(is_brief: not is_withheld)
      }
      :give_back => {
        is_withheld = false
        give_sound_back()
      }
      :carry_on | :start_again => {
        choice = if turn == :carry_on { "Carry on" } else { "Start again" }
        tab.click(if has_card { choice } else { "Pause" })
        has_card = not has_card
      }
    }

    is_playing = not has_card and not is_withheld
    play_to(Speaker.heard + (if is_playing { 600 } else { 0 }))
    expect tab.is_visible("The bow waits") == has_card and Speaker.is_paused == has_card
    if has_card { continue }

    sounded = Speaker.noises.size
    tab.press("space")
    tab.click(css("#chapel"))
    expect Speaker.noises.size - sounded == (if is_playing { 2 } else { 0 })
  }
}

test "a press undoes nothing while the sound is stopped, even before the card is drawn" {
  tab = begin_first_recital()
  play_to(1400)
  Speaker.is_withheld = true
  Speaker.is_interrupted = each(false, true)
  if each(true, false) { tab.key_down("space") } else { tab.click(css("#chapel")) }

  give_sound_back()
  expect Speaker.noises.is_empty() and tab.count(css("li.current:first-child")) == 1
}

test "lifting a finger or a button that was down when the sound stopped leaves the card up" {
  set_time_limit(120s)
  tab = begin_recital_of(1977)
  play_to(3600)

  // The first point is outside the card, and the second is where "Start again" appears.
  (is_finger, y) = (each(true, false), each(200.0, 480.0))
  tab.point_at(css("#chapel"), 0.0, y)
  if is_finger { tab.finger_down(css("#chapel"), 0.0, y) } else { tab.pointer_down() }

  play_to(4000)
  stop_sound()
  if is_finger { tab.finger_up() } else { tab.pointer_up() }

  // The picture's 900 units fill the window's 800 pixels.
  button = tab.bounding_box("Start again")
  expect (button.y < y * 8.0 / 9.0 < button.y + button.height) == (y == 480.0)
  expect Speaker.is_paused and Speaker.noises == [Noise { kind: :rustle, start: 3600, end: 4000 }]
}

test "an evening is kept if the sound stops just as its solo ends" {
  tab = begin_first_recital()
  play_to(42_000)
  Speaker.heard = 42_680
  stop_sound()
  for button in ["Programme", "All years"] { tab.click(button) }

  expect tab.count(css("nav button:not([disabled])")) == 2
}

test "the walk home doesn't pause, and nor does a recital that follows it" {
  tab = begin_first_recital()
  play_to_the_end()
  stop_sound()
  expect tab.is_visible("Walking home, 1968") and not Speaker.is_paused
  tab.click("Try again")
  wait(1s)
  expect not tab.is_visible("The bow waits") and not Speaker.is_paused
}
