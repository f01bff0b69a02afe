// A take is one playing of the solo: a fresh evening, a demonstration or a retake. Times are in
// milliseconds on the recital's clock, unless a name ends in `_us`. Those are time stamps, in
// microseconds.
import ./unwrapping { Hold }

// A double click may end a pause or begin a retake, and its second half lands on the picture.
const double_click_ms = 500

// A retake starts this long before the move that it drops.
const run_up_ms = 3000

// What's pressing on the wrapper. Only the same key or finger can let go of it.
pub type Holder = space_bar | pointer(id: Int)

// A slow device may hear of a press seconds after it's made. `time` is when it would then sound.
pub data Press { by: Holder, made_at_us: Int, waited_ms: Int, time: Int }

// The defaults are what a fresh evening starts with.
pub data Take {
  is_demonstration: Bool = false,
  retakes: Int = 0,
  music_start: Int = 0,
  // The moves that the page plays itself: a demonstration's, or those that a retake keeps.
  script: List<Hold> = [],
  // These three change as it's played.
  appeared_at_us: Int? = none,
  pointer_counts_from: Int = 0,
  holder: Holder? = none,
}

pub fn Take.demonstration(take plan: List<Hold>) -> Take {
  Take { is_demonstration: true, script: plan }
}

// Drops the move at this index, and all the later ones.
pub fn Take.retake(self, moves: [Hold], dropped: Int) -> Take {
  music_start = max(0, moves[dropped].from - run_up_ms)
  Take {
    retakes: @retakes + 1,
    music_start,
    script: moves[..dropped],
    pointer_counts_from: music_start + double_click_ms,
  }
}

pub fn Take.is_retake(self) -> Bool { @retakes > 0 }

pub fn Take.is_script_playing_at(self, time: Int) -> Bool { @script.any(move => time < move.to) }

pub fn Take.ignore_second_click(edit self, first_click: Int) {
  @pointer_counts_from = max(@pointer_counts_from, first_click + double_click_ms)
}

pub fn Take.is_hand_free(self) -> Bool { not @is_demonstration and @holder is none }

pub fn Take.accepts(self, press: Press) -> Bool { @had_begun_by(press) and not @holds_back(press) }

fn Take.had_begun_by(self, press: Press) -> Bool {
  // A stamp that's ahead of the page's clock doesn't make a press any later.
  made_at = press.time - max(0, press.waited_ms)
  @appeared_at_us is some(appeared) and press.made_at_us >= appeared and made_at >= @music_start
}

fn Take.holds_back(self, press: Press) -> Bool {
  @is_script_playing_at(press.time)
    or (press.by is :pointer(_) and press.time < @pointer_counts_from)
}
