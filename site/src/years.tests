import test_tabs { css, open_tab }
import ./helpers {
  FakeSpeaker, SavedWindow, aims_met, begin_first_recital, first_recital_holds, hold, hold_each,
  open_album, perfect_holds, play_to, play_to_the_end,
}
import ./rules/performing { perform }
import ./rules/programme { recitals }
import ./rules/rehearsal { own_toffee_plan }
import ./sound/speaker { Cue, Speaker }

with test_tabs, Speaker = FakeSpeaker {}

test "a year opens once you've been to the one before, and is there after a reload" {
  tab = begin_first_recital()
  tab.reload()
  expect tab.texts(css("nav button:not([disabled])")) == ["1968 aged 7"]
  tab.click("Take your seat")
  tab.click("Begin")
  play_to_the_end()
  tab.reload()
  expect tab.texts(css("nav button:not([disabled])")) == ["1968 no toffee", "1972 aged 11"]
}

test "a year keeps its best window" {
  tab = open_tab("/")
  with_a_gap = [(4500, 4550), (7000, 7050), (18_000, 22_700), (26_800, 26_850)]
  noticed = [(500, 550)] + first_recital_holds[1..]
  for (holds, caption, petals) in [
    (with_a_gap[..], "1968 1 gap", 21),
    (noticed[..], "1968 heads turned", 22),
    (first_recital_holds[..], "1968 perfect", 22),
    (with_a_gap[..], "1968 perfect", 22),
  ] {
    tab.click(css("nav button:first-child"))
    tab.click("Begin")
    hold_each(tab, holds)
    play_to_the_end()
    tab.click("All years")
    expect Speaker.cues.is_empty()
    expect tab.texts(css("nav button:first-child")) == [caption]
    expect tab.count(css("nav .petal.kept")) == petals
  }
}

test "a whole lifetime can be played perfectly, and the last humming is yours" {
  set_time_limit(120s)
  tab = open_tab("/")
  tab.click("Take your seat")
  for recital in recitals {
    tab.click("Begin")
    expect Speaker.cues[..Speaker.cues.size - 1] == recital.piece.notes.map(note => Cue.bowed(note))
    hold_each(tab, perfect_holds(recital))
    play_to_the_end()
    expect aims_met(tab).size == 3
    expect tab.count(css(".gran")) == (if recital.age == 45 { 0 } else { 1 })
    if recital.age < 45 { tab.click("The years pass") }
  }

  expect tab.is_visible("You hum 22 of 22 notes")
  expect Speaker.cues == recitals[6].piece.tune.map(tone => Cue.hummed(tone, :you))
  tab.click("Go home")
  expect tab.count(css("nav button"), showing: "perfect") == 7
  expect tab.has_text(css("header"), "Thirty-nine winters")
}

test "a damaged album is treated as an empty one" {
  tab = open_tab("/")
  tab.store(:local, "toffee-album", "[not an album")
  tab.reload()
  expect tab.texts(css("nav button:not([disabled])")) == ["1968 aged 7"]
}

test "a demonstration plays perfectly, ignores your hands and isn't remembered" {
  tab = open_tab("/")
  tab.click("Take your seat")
  tab.click("Show me how")
  play_to(500)
  tab.click(css("#chapel"))
  (piece, wrapper) = (recitals[0].piece, recitals[0].wrapper)
  plan = own_toffee_plan(piece, wrapper) else panic("there's no plan")
  for move in plan {
    play_to(move.from - 30)
    tab.click("Pause")
    tab.click("Carry on")
    play_to(move.to - 30)
  }

  expect Speaker.noises == perform(piece, wrapper, plan).noises(piece.end)
  play_to_the_end()
  expect aims_met(tab).size == 3
  expect tab.stored_keys(:local).is_empty()

  tab.click("My turn")
  tab.click("Begin")
  hold(tab, 7000, 7050)
  expect Speaker.noises.map(noise => noise.start) == [7000]
  play_to_the_end()
  expect tab.stored_keys(:local) == ["toffee-album"]
}

test "a worse evening in another tab doesn't replace a better one" {
  (first, second) = (open_tab("/"), open_tab("/"))
  for tab in [first, second] { tab.click("Take your seat") }

  first.click("Begin")
  hold_each(first, first_recital_holds)
  play_to_the_end()
  second.click("Begin")
  play_to_the_end()
  second.click("All years")
  expect second.texts(css("nav button:first-child")) == ["1968 perfect"]
}

test "an evening is kept if you leave during the applause" {
  tab = begin_first_recital()
  hold_each(tab, first_recital_holds)
  play_to(45_000)
  for button in ["Pause", "Programme", "All years"] { tab.click(button) }

  expect tab.texts(css("nav button:not([disabled])")) == ["1968 perfect", "1972 aged 11"]
}

test "an evening is kept just when its solo has ended, however and whenever you leave" {
  set_time_limit(120s)
  end = recitals[0].piece.end
  time = end + each(-1, 0, 1500, 3799)
  tab = begin_first_recital()
  hold_each(tab, first_recital_holds[..5])

  // The last twist comes as late as it can, so an evening that's kept too soon has no toffee.
  hold(tab, end - 1, end - 1)
  play_to(time)
  match each("Programme", "Start again", "reload", "close") {
    "reload" => tab.reload()
    "close" => tab.close()
    button => {
      tab.click("Pause")
      tab.click(button)
    }
  }

  years = open_tab("/").texts(css("nav button:not([disabled])")).join(", ")
  expect years == (if time < end { "1968 aged 7" } else { "1968 heads turned, 1972 aged 11" })
}

test "a window is marked only if it was saved as retaken" {
  (is_retaken, mark) = each((none, ""), (some(false), ""), (some(true), " retaken"))
  tab = open_album([SavedWindow { year: 1968, notes: 1, is_retaken }])
  expect tab.texts(css("nav button:first-child")) == ["1968 no toffee{mark}"]
}
