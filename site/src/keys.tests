import test_tabs { open_tab }
import ./helpers { FakeSpeaker, begin_first_recital, play_to_the_end }
import ./sound/speaker { Speaker }

with test_tabs, Speaker = FakeSpeaker {}

// Each route is the way to a button, which is given the focus.
const routes: List<Text> = [
  "Take your seat",
  "Take your seat, All years",
  "Take your seat, Begin",
  "Take your seat, Begin, Pause",
  "Take your seat, Begin, Pause, Carry on",
  "Take your seat, Begin, Pause, Programme",
  "Take your seat, Begin, Pause, Start again",
  "Take your seat, Show me how, Pause",
  "Take your seat, Show me how, My turn",
  "Take your seat, Begin, listen, The years pass",
  "Take your seat, Begin, listen, All years",
  "Take your seat, Begin, listen, Look back",
  "Take your seat, Begin, listen, Look back, The walk home",
]

fn screen_after(route: Str, key: Str, repeats: Int) -> Text {
  tab = open_tab("/", browser: "repeats-{repeats}")
  steps = route.split_text(", ").list()
  for step in steps[..steps.size - 1] {
    if step == "listen" { play_to_the_end() } else { tab.click(step) }
  }

  tab.focus(steps[steps.size - 1])
  tab.key_down(key)
  for _ in 0..repeats { tab.key_repeat(key) }

  tab.key_up(key)
  screen = tab.screen()
  tab.close()
  screen
}

test "on every screen, a key that's held does just what one press does" {
  set_time_limit(120s)
  (route, key) = (each(routes), each("space", "enter", "escape"))
  expect screen_after(route, key, 1) == screen_after(route, key, 0)
}

test "a space bar that's still down from a peel presses nothing on a later screen" {
  tab = begin_first_recital()
  tab.key_down("space")
  for button in ["Pause", "Programme", "All years"][..each(1..=3)] { tab.click(button) }

  screen = tab.screen()
  tab.key_repeat("space")
  tab.key_up("space")
  expect tab.screen() == screen
}
