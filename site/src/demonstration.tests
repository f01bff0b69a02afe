import random
import test_tabs { BrowserTab, css, open_tab }
import ./helpers {
  FakeSpeaker, aims, aims_met, begin_recital_of, bring, play_to, play_to_the_end, revisit,
}
import ./rules/performing { perform }
import ./rules/programme { recitals }
import ./rules/rehearsal { own_toffee_plan }
import ./sound/speaker { Speaker }

with test_tabs, Speaker = FakeSpeaker {}

fn demonstrate(year: Int) -> BrowserTab {
  tab = begin_recital_of(year)
  for button in ["Pause", "Programme", "Show me how"] { tab.click(button) }

  tab
}

test "a demonstration is perfect at six frames a second" {
  set_time_limit(120s)
  tab = demonstrate(1977)
  tab.set_frame_rate(20)
  for time in 0..47_000 by 170 { play_to(time) }

  play_to_the_end()
  expect aims(tab) == "Toffee unwrapped, Nobody turned round, She hums 37 of 37 notes"
}

test "every demonstration sounds just its plan, whenever the frames come" {
  set_time_limit(120s)
  (recital, longest_gap) = (recitals[each(0..recitals.size)], each(3000, 60_000))
  (piece, wrapper) = (recital.piece, recital.wrapper)
  tab = demonstrate(recital.year())
  var chance = random.new(u64(recital.year()))
  while Speaker.heard < piece.end {
    play_to(min(piece.end, Speaker.heard + chance.below(longest_gap)))
  }

  plan = own_toffee_plan(piece, wrapper) else panic("there's no plan")
  expect Speaker.noises == perform(piece, wrapper, plan).noises(piece.end)
  play_to_the_end()
  expect aims_met(tab).size == 3
}

test "a demonstration shows each move when its time comes" {
  tab = demonstrate(1968)

  // The first twist is at 4340, and the peel runs from 10,540.
  for (time, scratches, step) in [
    (4200, 0, "tap"), (4340, 1, "tap"), (4400, 1, "tap"), (6820, 1, "hold"), (6880, 1, "hold"),
    (10_400, 0, "hold"), (10_540, 1, "hold"),
  ] {
    play_to(time)
    expect tab.count(css(".scratch")) == scratches and tab.texts(css("li.current")) == [step]
  }

  play_to(11_590)
  expect (tab.attribute(css("li.peel"), "style") else "").contains("20%")
}

fn noises() -> List<Text> {
  Speaker.noises.map(it => "{it.kind.name} {it.start}-{it.end}")
}

test "the first demonstration has these moves" {
  tab = revisit(1968)
  tab.click("Show me how")
  play_to(42_000)
  expect noises() == [
    "crackle 4340-4520", "crackle 6820-7000", "rustle 10540-12200", "rustle 14260-15300",
    "rustle 17980-20230", "crackle 32860-33040",
  ]
  play_to_the_end()
  expect tab.is_visible("That’s one way that it might have gone.")
}

test "the first toffee has these moves in 1985" {
  tab = bring(1968, 1985)
  tab.click("Show me how")
  play_to(51_000)
  expect noises() == [
    "crackle 3100-3280", "crackle 3650-3830", "rustle 3850-4700", "rustle 6500-8100",
    "rustle 15000-17500", "crackle 35400-35580",
  ]
}

test "starting again from a demonstration starts your own evening" {
  tab = open_tab("/")
  for button in ["Take your seat", "Show me how"] { tab.click(button) }

  play_to(5000)
  for button in ["Pause", "Start again"] { tab.click(button) }

  play_to(42_000)
  expect Speaker.noises.is_empty()
  play_to_the_end()
  tab.click("All years")
  expect tab.texts(css("nav button:first-child")) == ["1968 no toffee"]
}
