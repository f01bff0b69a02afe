// What the page tests share. Their speaker's clock moves only when a test moves it.
import test_tabs { BrowserTab, css, open_tab, wait }
import ./rules/listening { Noise }
import ./rules/programme { Recital, recitals }
import ./rules/rehearsal { own_toffee_plan }
import ./sound/speaker { Cue, Playback, Reading, Speaker }

with Speaker = FakeSpeaker {}

pub shared data FakeSpeaker {
  has_sound: Bool = true,
  lag: Int = 0,
  from: Int = 0,
  heard: Int = 0,
  is_paused: Bool = false,
  is_withheld: Bool = false,
  is_interrupted: Bool = false,
  cues: List<Cue> = [],
  noises: List<Noise> = [],
}

pub FakeSpeaker is Speaker {
  fn begin(edit self, cues: [Cue], from: Int) -> Bool {
    self = FakeSpeaker {
      has_sound: @has_sound,
      lag: @lag,
      is_withheld: @is_withheld,
      from,
      heard: from - 600,
      cues,
    }

    @has_sound
  }

  fn clock(self) -> Reading {
    Reading { heard: @heard, soonest: @heard + @lag, playback: @playback() }
  }

  fn play(edit self, noise: Noise) { @noises.push(noise) }
  fn cut_short(edit self, end: Int) { @noises[@noises.size - 1].end = end }

  fn set_paused(edit self, is_paused: Bool) {
    @is_paused = is_paused
    @is_interrupted = false
  }

  fn silence(edit self) { @cues.clear() }
}

fn FakeSpeaker.playback(self) -> Playback {
  if @is_interrupted { return :interrupted }
  if @is_paused or @is_withheld { :stopped } else { :running }
}

// Moves the music on, and lets the page draw it.
pub fn play_to(time: Int) {
  Speaker.heard = time
  wait(50ms)
}

// These two are the browser's doing. A brief stop is over before the next frame.
pub fn stop_sound(is_brief: Bool = false) {
  if not Speaker.is_withheld and not Speaker.is_paused { Speaker.is_interrupted = true }
  Speaker.is_withheld = not is_brief
  wait(50ms)
}

pub fn give_sound_back() {
  Speaker.is_withheld = false
  wait(50ms)
}

pub fn begin_first_recital() -> BrowserTab {
  tab = open_tab("/")
  tab.click("Take your seat")
  tab.click("Begin")
  tab
}

pub fn hold(tab: BrowserTab, from: Int, to: Int) {
  play_to(from)
  tab.key_down("space")
  play_to(to)
  tab.key_up("space")
}

pub fn hold_each(tab: BrowserTab, holds: [(Int, Int)]) {
  for (from, to) in holds { hold(tab, from, to) }
}

// Every recital and its applause are over within a minute.
pub fn play_to_the_end() { play_to(60_000) }

pub fn finish_and_look_back(tab: BrowserTab) {
  play_to_the_end()
  tab.click("Look back")
}

// What the walk home says of the three aims, and which of them it ticks.
pub fn aims(tab: BrowserTab) -> Text { tab.texts(css(".verdict li")).join(", ") }

pub fn aims_met(tab: BrowserTab) -> List<Text> { tab.texts(css(".verdict .met")) }

// Moves are numbered from 1.
pub fn retake_from(tab: BrowserTab, move: Int) {
  tab.click(css(".moves label:nth-of-type({move}) input"))
  tab.click("Take it from here")
}

// A perfect way through the first recital, worked out by hand from its score.
pub const first_recital_holds = [
  (4500, 4550),
  (7000, 7050),
  (10_500, 12_200),
  (18_000, 20_300),
  (27_900, 29_500),
  (33_000, 33_050),
]

// What the walk home says after those holds.
pub const perfect = "Toffee unwrapped, Nobody turned round, She hums 22 of 22 notes"

// The search's way through a recital, with its own toffee.
pub fn perfect_holds(recital: Recital) -> List<(Int, Int)> {
  plan = own_toffee_plan(recital.piece, recital.wrapper) else panic("there's no plan")
  plan.map(move => (move.from, move.to))
}

pub fn begin_recital_of(year: Int) -> BrowserTab {
  tab = begin_first_recital()
  for _ in 0..recitals.count(recital => recital.year() < year) {
    play_to_the_end()
    tab.click("The years pass")
    tab.click("Begin")
  }

  tab
}

// A window that has the tune's first `notes`, and turned no heads. One from before there were
// retakes has no `is_retaken`.
pub data SavedWindow { year: Int, notes: Int, is_unwrapped: Bool = false, is_retaken: Bool? = none }

// This is written by hand, so that a change to how the page saves can't change it too.
fn SavedWindow.json(self) -> Text {
  kept = List.filled_by(@notes, place => "{place}").join(",")
  mark = if @is_retaken is some(is_retaken) { ",\"is_retaken\":{is_retaken}" } else { "" }
  "[{@year},\{\"is_unwrapped\":{@is_unwrapped},\"is_unnoticed\":true,\"kept\":[{kept}]{mark}}]"
}

pub fn open_album(windows: [SavedWindow]) -> BrowserTab {
  tab = open_tab("/")
  tab.store(:local, "toffee-album", `{"by_year":[` + windows.map(it => it.json()).join(",") + "]}")
  tab.reload()
  tab
}

// The album is as if you had sat still through all seven recitals.
pub fn open_full_album() -> BrowserTab {
  open_album(recitals.map(it => SavedWindow { year: it.year(), notes: it.piece.tune.size }))
}

// Opens a year's programme, from a full album.
pub fn revisit(year: Int) -> BrowserTab {
  tab = open_full_album()
  tab.click("{year} no toffee")
  tab
}

pub fn choose_toffee_of(tab: BrowserTab, year: Int) {
  options = tab.texts(css("option"))
  tab.type("Bring", options.first_where(it => it.starts_with("{year}")) else panic("not listed"))
}

// Leaves the programme open.
pub fn bring(toffee_year: Int, year: Int) -> BrowserTab {
  tab = revisit(year)
  choose_toffee_of(tab, toffee_year)
  tab
}
