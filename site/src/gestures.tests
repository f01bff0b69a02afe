import test_tabs { css }
import ./helpers {
  FakeSpeaker, begin_first_recital, begin_recital_of, hold, play_to, play_to_the_end, revisit,
}
import ./rules/listening { Noise }
import ./rules/programme { recitals }
import ./sound/speaker { Speaker }

with test_tabs, Speaker = FakeSpeaker {}

fn ready_to_peel() -> test_tabs.BrowserTab {
  tab = begin_first_recital()
  hold(tab, 4500, 4550)
  hold(tab, 7000, 7050)
  play_to(10_500)
  tab
}

fn rustle_until(end: Int) -> List<Noise> { [Noise { kind: :rustle, start: 10_500, end }] }

test "the mouse peels too, and a key can't let go for it" {
  tab = ready_to_peel()
  tab.hover(css("#chapel"))
  tab.pointer_down()
  hold(tab, 10_800, 10_900)
  play_to(11_500)
  tab.pointer_up()
  expect Speaker.noises[2..] == rustle_until(11_500)
}

test "a second finger changes nothing, and an interrupted touch lets go" {
  tab = ready_to_peel()
  tab.finger_down(css("#chapel"), 300.0, 300.0)
  play_to(10_800)
  tab.finger_down(css("#chapel"), 500.0, 300.0, finger: 2)
  tab.finger_up(finger: 2)
  play_to(11_000)
  tab.cancel_touch()
  expect Speaker.noises[2..] == rustle_until(11_000)
}

test "a click on the picture counts early in the opening hush" {
  tab = begin_first_recital()
  play_to(600)
  tab.click(css("#chapel"))
  play_to_the_end()
  tab.click("Look back")
  expect tab.texts(css(".slips li")) == ["A crackle had no cover round 1, 0.6 s"]
}

test "a key that repeats twists only once" {
  tab = begin_first_recital()
  play_to(4300)
  tab.key_down("space")
  play_to(5000)
  tab.key_repeat("space")
  expect Speaker.noises.size == 1
}

test "pausing or leaving the tab stops the sound and lets go of the wrapper" {
  tab = ready_to_peel()
  tab.key_down("space")
  play_to(11_000)
  match each("button", "escape", "leave") {
    "button" => tab.click("Pause")
    "escape" => tab.press("escape")
    else => {
      tab.hide()
      test_tabs.wait(1s)
      tab.show()
    }
  }

  tab.key_up("space")
  expect Speaker.is_paused and Speaker.noises[2..] == rustle_until(11_000)
  tab.click("Carry on")
  hold(tab, 11_200, 11_600)
  expect not Speaker.is_paused and Speaker.noises.size == 4
}

test "starting again from a pause gives a fresh toffee" {
  tab = ready_to_peel()
  tab.click("Pause")
  expect tab.is_visible("Carry on")
  for button in each(["Start again"][..], ["Programme", "Begin"][..]) { tab.click(button) }

  hold(tab, 4500, 4550)
  expect not tab.is_visible("Carry on")
  expect Speaker.noises == [Noise { kind: :crackle, start: 4500, end: 4680 }]
}

test "a stiff wrapper creaks where its ring was, which costs that note too" {
  // This is the Canon, whose notes are a beat of 850 ms each.
  tab = begin_recital_of(1985)
  hold(tab, 3100, 3200)
  expect tab.attribute(css(".aim.creak"), "transform") == "translate(0 343.75)"
  expect Speaker.noises[1] == Noise { kind: :creak, start: 4050, end: 4210 }
  expect tab.count(css(".pane.clear")) == 2
}

test "the hint for a creak says that a middling pane will do" {
  tab = begin_recital_of(1985)
  play_to(3100)
  tab.key_down("space")
  expect tab.is_visible("Let go when the ring is on a middling or broad pane")
}

test "holding a stiff wrapper to the end doesn't escape its creak" {
  tab = begin_recital_of(1985)
  play_to(3100)
  tab.key_down("space")
  play_to(51_500)
  expect Speaker.noises[1] == Noise { kind: :creak, start: 52_350, end: 52_510 }
  expect Speaker.cues.last() is some(:applause(start, _)) and start >= 52_510
  play_to_the_end()
  tab.key_up("space")
  expect tab.is_visible("Heads turned once")
}

test "the glass stands still during a pause" {
  tab = ready_to_peel()
  hold(tab, 10_500, 10_700)
  tab.click("Pause")
  scratch = css(".scratch")
  paused_at = tab.attribute(scratch, "transform")
  for _ in 0..10 {
    test_tabs.wait(20ms)
    expect tab.attribute(scratch, "transform") == paused_at
  }
}

test "with a slow speaker, a peel starts and stops late, and is drawn where it sounds" {
  Speaker.lag = 200
  tab = ready_to_peel()
  hold(tab, 10_500, 10_900)
  expect Speaker.noises[2] == Noise { kind: :rustle, start: 10_700, end: 11_100 }

  // The line is at 470, and the glass moves by 1 in 8 ms.
  expect tab.attribute(css(".scratch"), "transform") == "translate(0 495)"
  expect (tab.attribute(css(".scratch"), "points") else "").ends_with(",-50")
}

test "with a slow speaker, a pause is judged by all of the rustle that sounds" {
  Speaker.lag = 200
  tab = ready_to_peel()
  tab.key_down("space")

  // The firm note hides a rustle until 12,400, so only the lag carries this one into the silence.
  play_to(12_300)
  tab.press("escape")
  tab.key_up("space")
  expect Speaker.noises[2..] == [Noise { kind: :rustle, start: 10_700, end: 12_500 }]
  tab.click("Carry on")
  play_to_the_end()
  expect tab.is_visible("Heads turned once")
}

test "a press counts only if it would sound before the piece ends" {
  Speaker.lag = each(0, 200)
  (time, is_taken) = each((-1, false), (0, true), (42_679, true), (42_680, false), (45_000, false))
  tab = begin_first_recital()
  play_to(time - Speaker.lag)
  tab.press("space")
  expect Speaker.noises.first()?.start == (if is_taken { some(time) } else { none })
  play_to_the_end()
  expect tab.is_visible(if is_taken { "Heads turned once" } else { "Nobody turned round" })
}

test "a tap during the applause makes no noise, though the hint still asks for one" {
  tab = revisit(1968)
  tab.click("Begin")
  hold(tab, 44_500, 44_550)
  expect Speaker.cues.last() is some(:applause(start, end)) and start <= 44_500 < end
  expect Speaker.noises.is_empty() and tab.is_visible("Tap to twist, under the broadest panes")
}

test "in every recital, the last possible creak comes before the applause" {
  set_time_limit(120s)
  recital = each(recitals.filter(it => it.wrapper.is_stiff))
  tab = begin_recital_of(recital.year())
  play_to(recital.piece.end - 1)
  tab.key_down("space")
  play_to(recital.piece.end + 100)
  expect Speaker.noises.map(noise => noise.kind) == [:crackle, :creak]
  expect Speaker.cues.last() is some(:applause(start, _)) and start >= Speaker.noises[1].end
}

test "a pause lasts, even if Escape is held down" {
  tab = begin_first_recital()
  tab.key_down("escape")
  tab.key_repeat("escape")
  tab.key_up("escape")
  expect Speaker.is_paused and tab.is_visible("Carry on")
}

test "a pause lasts, even if the space bar was down when Pause was clicked" {
  tab = ready_to_peel()
  tab.key_down("space")
  tab.click("Pause")
  tab.key_repeat("space")
  tab.key_up("space")
  expect Speaker.is_paused and tab.is_visible("Carry on")
}
