import test_tabs { BrowserTab, css }
import ./helpers { FakeSpeaker, begin_recital_of, play_to, play_to_the_end }
import ./sound/speaker { Speaker }

with test_tabs, Speaker = FakeSpeaker {}

fn demonstrate(year: Int) -> BrowserTab {
  tab = begin_recital_of(year)
  for button in ["Pause", "Programme", "Show me how"] { tab.click(button) }

  tab
}

test "a demonstration is perfect at six frames a second" {
  set_time_limit(120s)
  tab = demonstrate(1977)
  tab.set_frame_rate(20)
  for time in 0..47_000 by 170 { play_to(time) }

  play_to_the_end()
  expect tab.texts(css(".verdict li"))
    == ["Toffee unwrapped", "Nobody turned round", "She hums 37 of 37 notes"]
}
