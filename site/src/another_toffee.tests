import test_tabs { BrowserTab, css, open_tab }
import ./helpers {
  FakeSpeaker, aims, aims_met, begin_first_recital, bring, choose_toffee_of, finish_and_look_back,
  first_recital_holds, hold, hold_each, perfect, play_to, play_to_the_end, retake_from, revisit,
}
import ./rules/listening { NoiseKind }
import ./rules/programme { recitals }
import ./sound/speaker { Speaker }

with test_tabs, Speaker = FakeSpeaker {}

fn sweet(tab: BrowserTab) -> Text { tab.texts(css("p.sweet")).join("") }

fn starts_of(kind: NoiseKind) -> List<Int> {
  Speaker.noises.filter(noise => noise.kind == kind).map(noise => noise.start)
}

test "there's a choice only between years that have windows" {
  tab = open_tab("/")
  tab.click("Take your seat")
  for _ in [1968, 1972] {
    expect tab.is_visible("Begin") and tab.count(css("select")) == 0
    tab.click("Begin")
    play_to_the_end()
    tab.click("The years pass")
  }

  expect tab.is_visible("Winter recital, 1977 · you are 16") and tab.count(css("select")) == 0
  for button in ["All years", "1968 no toffee"] { tab.click(button) }

  expect tab.texts(css("option"))
    == ["1968 · Butter toffee in waxed paper (this year’s)", "1972 · Rum toffee in cellophane"]
}

test "the only year with a window has no choice" {
  tab = begin_first_recital()
  play_to_the_end()
  for button in ["All years", "1968 no toffee"] { tab.click(button) }

  expect tab.is_visible("Begin") and tab.count(css("select")) == 0
}

test "a toffee that couldn't be opened perfectly is listed, but can't be chosen" {
  tab = revisit(1977)
  expect tab.count(css("option")) == 7
    and tab.texts(css("option[disabled]")) == [
      "1972 · Rum toffee in cellophane (won’t fit this tune)",
      "1996 · Mint toffee in striped paper (won’t fit this tune)",
      "2005 · Treacle toffee in stiff tartan (won’t fit this tune)",
    ]
}

test "the rum toffee can be opened perfectly in 1968, and the album doesn't change" {
  tab = bring(1972, 1968)
  album = tab.stored(:local, "toffee-album")
  expect sweet(tab)
    == "Rum toffee in cellophane: twist, twist, twist, peel for 3 s, twist, twist, twist."
  expect tab.has_text(css(".story"), "Your feet don’t reach the floor")
  expect tab.has_text(css("dialog"), "The album is only for a year’s own toffee")
  expect tab.count(css(".advice")) == 0 and tab.count(css(".toffee.cellophane")) == 1
  tab.click("Begin")
  expect tab.texts(css(".next-move li")) == ["tap", "tap", "tap", "hold", "tap", "tap", "tap"]
  hold_each(tab, [
    (4500, 4550), (7000, 7050), (14_500, 14_550), (18_000, 20_300), (27_900, 29_500),
    (33_000, 33_050), (35_500, 35_550), (36_700, 36_750),
  ])
  play_to_the_end()
  expect Speaker.cues.size == 22 and aims(tab) == perfect
  expect tab.is_visible("With 1972’s rum toffee in cellophane")
  expect tab.has_text(css(".remark"), "“Well, that makes a change,” she says.")
  tab.click("All years")
  if each(false, true) { tab.reload() }
  expect tab.count(css("nav button"), showing: "no toffee") == 7
  expect tab.stored(:local, "toffee-album") == album
  expect tab.stored_keys(:local) == ["toffee-album"]
  tab.click("1968 no toffee")
  expect sweet(tab).starts_with("Butter toffee in waxed paper")
}

test "a rustle ends when the peel that was brought is done" {
  tab = bring(1972, 1968)
  tab.click("Begin")
  hold_each(tab, [(4500, 4550), (7000, 7050), (14_500, 14_550), (18_000, 20_300), (27_900, 29_500)])

  expect Speaker.noises[3..].map(noise => noise.end) == [20_300, 28_900]
}

test "a stiff toffee creaks a beat of tonight's music later, in a retake and a new try too" {
  tab = bring(2006, 1968)
  expect tab.has_text(css(".legend"), "creak") and tab.count(css(".gran")) == 1
  tab.click("Begin")
  play_to(4500)
  tab.key_down("space")
  play_to(4550)
  expect tab.is_visible("Let go when the ring is on a middling or broad pane")
  expect tab.attribute(css(".aim.creak"), "transform") == "translate(0 372.5)"
  tab.key_up("space")
  hold(tab, 7500, 7550)
  expect starts_of(:creak) == [5170, 8170]
  finish_and_look_back(tab)
  expect tab.texts(css(".slips li")) == ["A creak had no cover round 1, 8.17 s"]
  for target in [css(".slips button"), css("footer button")] { tab.click(target) }

  hold(tab, 7000, 7050)
  expect Speaker.from == 4500 and starts_of(:creak) == [5170, 7670]
  play_to_the_end()
  expect aims(tab) == "Toffee still wrapped, Nobody turned round, She hums 22 of 22 notes"
  tab.click("Try again")
  hold(tab, 4500, 4550)
  expect starts_of(:creak) == [5170]
}

test "a stiff toffee that was brought sounds the same through three retakes" {
  set_time_limit(120s)
  tab = bring(2006, 1972)
  album = tab.stored(:local, "toffee-album")
  expect tab.has_text(css(".legend"), "creak")
  tab.click("Begin")
  for retakes in 0..=3 {
    if retakes > 0 { retake_from(tab, 1) }
    hold(tab, 3900, 3950)
    expect starts_of(:crackle) == [3900] and starts_of(:creak) == [4730]
    finish_and_look_back(tab)
  }

  tab.click("The walk home")
  expect tab.is_visible("Walking home, 1972 · 3 retakes")
  expect tab.has_text(css(".brought"), "With 2006’s butter toffee")
  expect aims(tab) == "Toffee still wrapped, Nobody turned round, She hums 27 of 27 notes"
  expect tab.stored(:local, "toffee-album") == album
}

test "a soft toffee doesn't creak in a stiff year, and is left behind when the years pass" {
  tab = bring(1977, 1985)
  expect not tab.has_text(css("dialog"), "creak")
  tab.click("Begin")
  hold(tab, 3100, 4600)
  expect Speaker.noises.map(it => (it.kind, it.start, it.end)) == [(:rustle, 3100, 4600)]
  expect tab.count(css(".aim.creak")) == 0 and tab.count(css(".toffee.foil")) == 1
  finish_and_look_back(tab)
  expect tab.texts(css(".left")) == ["Left to unwrap: 9.65 s of peeling and one twist."]
  tab.click("The walk home")
  expect aims(tab) == "Toffee still wrapped, Nobody turned round, She hums 17 of 17 notes"
  tab.click("The years pass")
  expect sweet(tab).starts_with("Mint toffee") and tab.count(css(".toffee.striped")) == 1
}

test "a demonstration uses the toffee that was brought, and keeps it for your turn" {
  tab = bring(1968, 1985)
  tab.click("Show me how")
  expect starts_of(:crackle).size == 3 and starts_of(:creak).is_empty()
  play_to_the_end()
  expect aims(tab) == "Toffee unwrapped, Nobody turned round, She hums 17 of 17 notes"
  tab.click("My turn")
  expect sweet(tab).starts_with("Butter toffee") and tab.value("Bring") == "0"
  for button in ["All years", "1985 no toffee"] { tab.click(button) }

  expect sweet(tab).starts_with("Salt caramel") and tab.value("Bring") == "3"
}

test "the first butter toffee doesn't creak in 2006, and you're still alone" {
  tab = bring(1968, 2006)
  tab.click("Begin")
  hold_each(tab, [
    (4600, 4650), (10_200, 10_250), (11_500, 13_400), (17_100, 19_700), (25_500, 26_300),
    (43_800, 43_850),
  ])
  expect starts_of(:creak).is_empty() and tab.count(css(".gran")) == 0
  play_to_the_end()
  expect aims(tab) == "Toffee unwrapped, Nobody turned round, You hum 22 of 22 notes"
  expect tab.is_visible("With 1968’s butter toffee in waxed paper")
  expect tab.is_visible("You have all of it. She would have said that it made a change.")
  tab.click("Go home")
  expect tab.texts(css("nav button:last-child")) == ["2006 no toffee"]
}

test "choosing the year's own toffee again brings back its advice, and the album" {
  tab = bring(1972, 1968)
  choose_toffee_of(tab, 1968)
  expect tab.has_text(css(".advice"), "She misses any note") and tab.count(css(".for-fun")) == 0
  tab.click("Begin")
  hold_each(tab, first_recital_holds[..5])
  finish_and_look_back(tab)
  retake_from(tab, 5)
  hold_each(tab, first_recital_holds[4..5])
  finish_and_look_back(tab)
  retake_from(tab, 5)
  hold_each(tab, first_recital_holds[4..])
  play_to_the_end()
  expect tab.is_visible("Walking home, 1968 · 2 retakes") and aims(tab) == perfect
  expect tab.count(css(".brought")) == 0 and tab.has_text(css(".remark"), "come again next year")
  tab.click("All years")
  expect tab.texts(css("nav button:first-child")) == ["1968 perfect retaken"]
}

test "every way of starting again keeps the toffee" {
  tab = bring(2005, 1968)
  route = each(
    "Begin, Pause, Start again",
    "Begin, Pause, Programme, Begin",
    "Begin, listen, Try again",
    "Show me how, My turn",
    "Show me how, Pause, Start again",
    "Show me how, listen, My turn, Begin",
  )
  for step in route.split_text(", ") {
    if step == "listen" { play_to_the_end() } else { tab.click(step) }
  }

  hold(tab, 4500, 4550)
  expect starts_of(:creak) == [5170] and tab.count(css(".toffee.tartan")) == 1
  expect tab.texts(css(".next-move li")) == ["tap", "tap", "hold", "tap", "hold", "tap"]
}

test "a toffee can be chosen by keyboard alone, which passes over those that won't fit" {
  set_time_limit(120s)
  tab = revisit(1977)

  // Measuring moves the test to Chromium, where the list is the browser's own.
  expect tab.bounding_box("Bring").width > 0.0
  for key in ["shift+tab", "shift+tab", "shift+tab", "down", "down"] { tab.press(key) }

  expect tab.is_focused("Bring") and sweet(tab).starts_with("Butter toffee, its paper stiff")
  for key in ["tab", "tab", "tab", "space"] { tab.press(key) }

  hold(tab, 4500, 4550)
  expect starts_of(:creak) == [5010]
}

test "an upright phone shows the choice and Begin together, even on the longest programme" {
  set_time_limit(120s)
  tab = bring(each(1996, 2006), 1996)
  tab.resize(360, 640)
  for target in [css("select"), css("button.primary")] {
    box = tab.bounding_box(target)
    expect box.x >= 0.0 and box.x + box.width <= 360.0 and box.y + box.height <= 640.0
  }

  expect not tab.overflows_horizontally(css("dialog"))
}

test "another tab emptying the album neither changes the toffee nor lets its evening be saved" {
  tab = bring(1972, 1968)
  tab.store(:local, "toffee-album", `{"by_year":[]}`)
  expect tab.count(css("option")) == 2 and sweet(tab).starts_with("Rum toffee")
  tab.click("Begin")
  play_to_the_end()
  expect tab.is_visible("With 1972’s rum toffee in cellophane")
  expect tab.stored(:local, "toffee-album") == `{"by_year":[]}`
}

test "a retake with another toffee isn't saved, even if you then go back to the year's own" {
  tab = bring(1985, 1968)
  album = tab.stored(:local, "toffee-album")
  tab.click("Begin")
  hold(tab, 4500, 4550)
  finish_and_look_back(tab)
  retake_from(tab, 1)

  // These open the toffee, so the evening would be better than the one in the album.
  hold_each(tab, [(4500, 4550), (7000, 7050), (8000, 14_000), (15_000, 15_050), (16_000, 16_050)])
  expect tab.count(css(".toffee.eaten")) == 1
  play_to(recitals[0].piece.end + each(-1, 0))
  for button in ["Pause", "Programme"] { tab.click(button) }

  choose_toffee_of(tab, 1968)
  play_to_the_end()
  expect tab.stored(:local, "toffee-album") == album
}

test "every toffee that's offered is the one that's drawn, sounded and judged" {
  set_time_limit(120s)
  tonight = recitals[each(0..recitals.size)]
  tab = revisit(tonight.year())
  for other in recitals {
    if tonight.year() == 1977 and other.year() is 1972 | 1996 | 2005 { continue }
    choose_toffee_of(tab, other.year())
    expect sweet(tab).starts_with(other.toffee)
    tab.click("Show me how")
    expect tab.count(css(".toffee.{other.paper.name}")) == 1
    expect starts_of(:crackle).size == other.wrapper.steps.count(step => step == :twist)
    moves = Speaker.noises.count(noise => noise.kind != :creak)
    expect starts_of(:creak).size == (if other.wrapper.is_stiff { moves } else { 0 })
    play_to_the_end()
    expect aims_met(tab).size == 3
    tab.click("My turn")
  }
}
