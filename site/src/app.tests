import test_tabs { css }
import ./helpers { FakeSpeaker, begin_first_recital, play_to }
import ./rules/listening { Noise }

with test_tabs, Speaker = FakeSpeaker {}

test "a tap crackles, and clears the pane that it covers" {
  tab = begin_first_recital()
  play_to(4500)
  expect tab.count(css(".pane.lit")) == 1 and tab.count(css(".pane.clear")) == 0
  tab.press("space")
  expect Speaker.noises == [Noise { kind: :crackle, start: 4500, end: 4680 }]
  expect tab.count(css(".pane.clear")) == 1 and tab.count(css(".pane.lit.clear")) == 1
}

test "a noise in a silence turns heads for a while, and more of them the second time" {
  tab = begin_first_recital()
  play_to(500)
  tab.press("space")
  play_to(600)
  expect tab.count(css(".listener.turned")) == 14
  play_to(2600)
  expect tab.count(css(".listener.turned")) == 0
  tab.press("space")
  play_to(2700)
  expect tab.count(css(".listener.turned")) == 22
}
