// The toffee in your hand during a take. It's worked by your presses, or by the take's script.
import ./clock
import ./evening
import ./rules/performing { perform_until }
import ./rules/programme { Recital, recitals }
import ./rules/takes { Holder, Press, Take }
import ./rules/unwrapping { Hold, Unwrapping }
import ./sound/speaker { Speaker }
import ./stamps

pub var this_take = Take {}

// This is the one that's sounded and judged. A script's moves are all made on it ahead of time.
pub var judged_toffee = fresh_toffee(recitals[0])
pub live judged_noises = @judged_toffee.noises(evening.piece.end)

// The one that's drawn shows those moves only as their times come.
pub live drawn_toffee = if @this_take.is_demonstration or @is_replaying {
  perform_until(evening.piece, evening.recital.wrapper, @this_take.script, clock.reach)
} else {
  @judged_toffee
}

pub live drawn_noises = @drawn_toffee.noises(clock.reach)
pub live is_eaten = @drawn_toffee.is_open() and @drawn_toffee.grip == :loose
pub live is_replaying = @this_take.is_retake() and @this_take.is_script_playing_at(clock.reach)

// Whatever happens, the toffee in your hand is the one on the programme.
tested claim @judged_toffee.wrapper == evening.recital.wrapper
  and @judged_toffee.beat == evening.piece.beat

fn fresh_toffee(tonight: Recital) -> Unwrapping { Unwrapping(tonight.wrapper, tonight.piece.beat) }

// These are this file's only vars, so nothing is left over from the take before.
pub fn reset(take next: Take) {
  @this_take = next
  @judged_toffee = fresh_toffee(evening.recital)
}

pub action note_appearance() {
  restart if running

  // The first frame draws the recital, which can be slow, and only the second says that it's done.
  for _ in 0..2 { _ = await Window.next_frame() }

  @this_take.appeared_at_us = stamps.now_us()
}

pub fn ignore_second_click() { @this_take.ignore_second_click(Speaker.clock().soonest) }

// Every move goes to the speaker as the take starts, so that no pause or slow frame can alter one.
pub fn play_script() {
  // None is too early for the speaker to act on, unless it's kept, and has the time that it had.
  claim before take_hold(time) {
    old @this_take.is_retake() or (last Speaker.clock returned reading and time >= reading.soonest)
  }

  claim before let_go(time) {
    old @this_take.is_retake() or (last Speaker.clock returned reading and time >= reading.soonest)
  }

  is_retake = @this_take.is_retake()
  for move in copy @this_take.script {
    made = if is_retake { move } else { within_reach(move) }
    take_hold(made.from)
    let_go(made.to)
  }
}

fn within_reach(move: Hold) -> Hold {
  soonest = Speaker.clock().soonest
  Hold { from: max(soonest, move.from), to: max(soonest, move.to) }
}

// `made_at_us` is the event's time stamp.
pub fn press(take by: Holder, made_at_us: Int) {
  claim before take_hold(time) {
    last Speaker.clock returned reading and time == reading.soonest
  }

  // While the sound is stopped, for whatever reason, no press reaches the wrapper.
  claim if old evening.is_paused { take_hold never called }
  claim before take_hold(_) {
    last Speaker.clock returned reading and reading.playback == :running
  }

  // Nor does one before the music starts, or while a kept move has yet to be let go.
  claim before take_hold(time) {
    time >= @this_take.music_start and every move in @this_take.script { move.to <= time }
  }

  // Nor one that was made before the recital appeared or its music started, however late it comes.
  claim before take_hold(_) {
    @this_take.appeared_at_us is some(moment) and made_at_us >= moment
  }

  claim before take_hold(time) {
    last stamps.now_us returned now_us
      and now_us - made_at_us < (time - @this_take.music_start + 1) * 1000
  }

  if not (evening.is_under_way and @this_take.is_hand_free()) { return }
  waited_ms = (stamps.now_us() - made_at_us) / 1000
  reading = Speaker.clock()
  time = reading.soonest
  is_solo_playing = reading.playback == :running and time < evening.piece.end
  if is_solo_playing and @this_take.accepts(Press { by, made_at_us, waited_ms, time }) {
    @this_take.holder = by
    take_hold(time)
  }
}

fn take_hold(time: Int) {
  claim before Unwrapping.press(_, when) { when == time }
  claim after Unwrapping.press returned some(noise) { Speaker.play(noise) called }
  claim before Speaker.play(noise) {
    Unwrapping.press returned some(noise) and not Speaker.play called
  }

  if @judged_toffee.press(time) is some(noise) { Speaker.play(noise) }
}

pub fn lift(by: Holder) {
  if @this_take.holder == by { let_go_now() }
}

pub fn let_go_now() {
  claim before let_go(time) {
    last Speaker.clock returned reading and time == reading.soonest
  }

  @this_take.holder = none
  let_go(Speaker.clock().soonest)
}

fn let_go(time: Int) {
  claim before Unwrapping.let_go(_, when) { when == time }
  claim after Unwrapping.let_go returned release {
    (if release.rustle_end is some(end) { Speaker.cut_short(end) called })
      and (if release.creak is some(creak) { Speaker.play(creak) called })
  }

  claim before Speaker.cut_short(end) {
    last Unwrapping.let_go returned release and release.rustle_end == end
  }

  claim before Speaker.play(noise) {
    last Unwrapping.let_go returned release and release.creak == noise and not Speaker.play called
  }

  // The speaker cuts short its latest noise, which mustn't be the creak.
  claim before Speaker.cut_short(_) { not Speaker.play called }

  release = @judged_toffee.let_go(time)
  if release.rustle_end is some(end) { Speaker.cut_short(end) }
  if release.creak is some(creak) { Speaker.play(creak) }
}
