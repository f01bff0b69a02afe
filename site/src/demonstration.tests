import random
import test_tabs { BrowserTab, css }
import ./helpers { FakeSpeaker, aims, aims_met, begin_recital_of, play_to, play_to_the_end }
import ./rules/programme { recitals }
import ./rules/rehearsal { perfect_plan, perform }
import ./sound/speaker { Speaker }

with test_tabs, Speaker = FakeSpeaker {}

fn demonstrate(year: Int) -> BrowserTab {
  tab = begin_recital_of(year)
  for button in ["Pause", "Programme", "Show me how"] { tab.click(button) }

  tab
}

test "a demonstration is perfect at six frames a second" {
  set_time_limit(120s)
  tab = demonstrate(1977)
  tab.set_frame_rate(20)
  for time in 0..47_000 by 170 { play_to(time) }

  play_to_the_end()
  expect aims(tab) == "Toffee unwrapped, Nobody turned round, She hums 37 of 37 notes"
}

test "every demonstration sounds just its plan, whenever the frames come" {
  set_time_limit(120s)
  (recital, longest_gap) = (recitals[each(0..recitals.size)], each(3000, 60_000))
  (piece, wrapper) = (recital.piece, recital.wrapper)
  tab = demonstrate(recital.year())
  var chance = random.new(u64(recital.year()))
  while Speaker.heard < piece.end {
    play_to(min(piece.end, Speaker.heard + chance.below(longest_gap)))
  }

  plan = perfect_plan(piece, wrapper) else panic("there's no plan")
  expect Speaker.noises == perform(piece, wrapper, plan).noises(piece.end)
  play_to_the_end()
  expect aims_met(tab).size == 3
}

test "a demonstration shows each move when its time comes" {
  tab = demonstrate(1968)

  // The first twist is at 4340, and the peel runs from 10,540.
  for (time, scratches, step) in [
    (4200, 0, "tap"), (4340, 1, "tap"), (4400, 1, "tap"), (6820, 1, "hold"), (6880, 1, "hold"),
    (10_400, 0, "hold"), (10_540, 1, "hold"),
  ] {
    play_to(time)
    expect tab.count(css(".scratch")) == scratches and tab.texts(css("li.current")) == [step]
  }

  play_to(11_590)
  expect (tab.attribute(css("li.peel"), "style") else "").contains("20%")
}
