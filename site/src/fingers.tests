// A browser sends no click for a tap that's made while another finger is down.
import test_tabs { BrowserTab, css }
import ./helpers { FakeSpeaker, aims, open_full_album, play_to, play_to_the_end }
import ./rules/listening { Noise }
import ./sound/speaker { Speaker }

with test_tabs, Speaker = FakeSpeaker {}

fn ready_to_peel_on_a_phone() -> BrowserTab {
  tab = open_full_album()
  tab.resize(390, 800)
  for button in ["1977 no toffee", "Begin"] { tab.click(button) }

  play_to(3600)
  tab
}

fn touch_picture(tab: BrowserTab, finger: Int) {
  tab.finger_down(css("#chapel"), 40.0 * F64(finger), 400.0, finger: finger)
}

fn touch_pause(tab: BrowserTab, finger: Int) {
  tab.finger_down("Pause", 15.0, 15.0, finger: finger)
}

fn is_paused_after_one_rustle(tab: BrowserTab) -> Bool {
  tab.is_visible("The bow waits")
    and Speaker.is_paused
    and Speaker.noises == [Noise { kind: :rustle, start: 3600, end: 5000 }]
}

test "a second finger can tap Pause while the first is peeling" {
  set_time_limit(120s)
  tab = ready_to_peel_on_a_phone()
  touch_picture(tab, 1)
  play_to(5000)
  touch_pause(tab, 2)
  tab.finger_up(finger: 2)
  expect is_paused_after_one_rustle(tab)
  test_tabs.wait(2s)
  tab.finger_up(finger: 1)
  expect is_paused_after_one_rustle(tab)
  tab.click("Carry on")
  play_to(7000)
  expect Speaker.noises.size == 1
  play_to_the_end()
  expect aims(tab) == "Toffee still wrapped, Nobody turned round, She hums 37 of 37 notes"
}

test "a tap on Pause pauses and lets go whatever else is down, and lifting that does nothing" {
  set_time_limit(120s)
  tab = ready_to_peel_on_a_phone()
  holder = each("finger", "space", "mouse")
  match holder {
    "finger" => touch_picture(tab, 1)
    "space" => tab.key_down("space")
    else => {
      tab.point_at(css("#chapel"), 0.0, 400.0)
      tab.pointer_down()
    }
  }

  play_to(5000)
  other = each("nowhere", "there first", "there second", "on Pause too")
  if other == "there first" { touch_picture(tab, 3) }
  touch_pause(tab, 2)
  if other == "there second" { touch_picture(tab, 3) }
  if other == "on Pause too" { touch_pause(tab, 3) }
  tab.finger_up(finger: 2)
  expect is_paused_after_one_rustle(tab)

  if other != "nowhere" { tab.finger_up(finger: 3) }
  match holder {
    "finger" => tab.finger_up(finger: 1)
    "space" => tab.key_up("space")
    else => tab.pointer_up()
  }

  expect is_paused_after_one_rustle(tab) and tab.is_focused("Carry on")
}

test "a finger that slides off Pause, or onto it, doesn't pause" {
  set_time_limit(120s)
  tab = ready_to_peel_on_a_phone()
  touch_picture(tab, 1)
  touch_pause(tab, 2)
  tab.finger_move("Pause", -100.0, 200.0, finger: 2)
  tab.finger_up(finger: 2)
  tab.finger_move("Pause", 15.0, 15.0, finger: 1)
  play_to(5000)
  tab.finger_up(finger: 1)
  expect not Speaker.is_paused
  tab.tap("Pause")
  expect is_paused_after_one_rustle(tab)
}
