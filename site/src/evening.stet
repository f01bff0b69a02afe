// The recital that's under way: its clock, and the toffee in your hand.
import ./clock
import ./rules/bringing { demonstration }
import ./rules/outcome { judge }
import ./rules/performing { perform_until }
import ./rules/programme { Recital, recitals }
import ./rules/unwrapping { Hold, Unwrapping }
import ./saving
import ./sound/speaker { Cue, Speaker }
import ./sound/voices { Hummer }
import ./stamps

// The hush outlasts a beat, so even the last possible creak comes before the applause.
const closing_hush_ms = 1200
const applause_ms = 2600

// A double click may end a pause or begin a retake, and its second half lands on the picture.
const double_click_ms = 500

// A retake starts this long before the move that it drops.
const run_up_ms = 3000

pub type Scene = years | seated | playing | walking | looking_back

// What's pressing on the wrapper. Only the same key or finger can let go of it.
pub type Holder = space_bar | pointer(id: Int)

pub var scene = Scene.years
pub var number = 0

// The recital whose toffee you've brought, which is usually this one.
pub var toffee_number = 0
pub var toffee = fresh_toffee(recitals[0])
pub var is_paused = false
pub var is_soundless = false
var holder: Holder? = none
var pointer_counts_from = 0

// When this take came onto the screen, by the clock that stamps each press.
var appeared_at: Int? = none

// In a demonstration the page plays the wrapper, and these are its moves.
var plan: List<Hold>? = none

// A retake's music starts partway through, and the page plays the moves that it keeps.
pub var retakes = 0
var music_start = 0
var kept: List<Hold> = []

pub live is_demonstration = @plan is not none
pub live is_replaying = @kept.any(move => clock.reach < move.to)
pub live is_under_way = @scene == :playing and not @is_paused
pub live recital = recitals[@number].with_toffee_of(recitals[@toffee_number])
pub live piece = @recital.piece
pub live noises = @hand.noises(clock.reach)
pub live is_eaten = @hand.is_open() and @hand.grip == :loose
pub live all_noises = @toffee.noises(@piece.end)
pub live outcome = judge(@piece, @toffee)
live is_solo_over = clock.now >= @piece.end
live hush_end = @piece.end + closing_hush_ms

// The toffee as it's drawn. The page's own moves are made ahead, and shown as their times come.
pub live hand = match @plan {
  some(moves) => perform_until(@piece, @recital.wrapper, moves, clock.reach)
  none if @is_replaying => perform_until(@piece, @recital.wrapper, @kept, clock.reach)
  none => @toffee
}

// Whatever happens, the toffee in your hand is the one on the programme.
tested claim @toffee.wrapper == @recital.wrapper and @toffee.beat == @piece.beat

fn fresh_toffee(tonight: Recital) -> Unwrapping { Unwrapping(tonight.wrapper, tonight.piece.beat) }

pub fn show_years() {
  Speaker.silence()
  @scene = :years
}

pub fn take_seat(index: Int) {
  @number = index
  @toffee_number = index
  show_programme()
}

pub fn show_programme() {
  Speaker.silence()
  @scene = :seated
  @toffee = fresh_toffee(@recital)
  @plan = none
  @kept = []
  clock.rewind()
}

pub fn bring_toffee_of(index: Int) {
  // The toffee can't be swapped once an evening has begun.
  claim if old @scene != :seated {
    @toffee_number == old @toffee_number and @toffee == old @toffee
  }

  if @scene != :seated or saving.offer_of(index) is :wont_fit | :locked { return }
  @toffee_number = index
  @toffee = fresh_toffee(@recital)
}

pub fn begin(as_demonstration: Bool = false) {
  ends_a_pause = @scene == :playing and @is_paused
  @retakes = 0
  @kept = []
  @pointer_counts_from = 0
  @plan = none
  if as_demonstration {
    @plan = demonstration(@number, @toffee_number) else panic("only a toffee that fits is offered")
  }

  start_solo(0)
  if @is_soundless { return }
  if ends_a_pause { ignore_second_click() }
  if @plan is some(moves) { demonstrate(moves) }
}

// Drops the move at this index, and all the later ones.
pub fn retake(dropped: Int) {
  if @scene != :looking_back or @is_demonstration { return }
  start = max(0, @toffee.moves[dropped].from - run_up_ms)
  @retakes += 1
  @kept = @toffee.moves[..dropped]
  @pointer_counts_from = start + double_click_ms
  start_solo(start)
  if @is_soundless { return }

  // They're all made now, so that no pause or slow frame can alter one.
  for move in copy @kept {
    take_hold(move.from)
    let_go(move.to)
  }
}

fn start_solo(from: Int) {
  // Every take starts with the programme's toffee, and with tonight's beat for its creaks.
  claim before enter(_, _, _) {
    @toffee.wrapper == @recital.wrapper and @toffee.beat == @piece.beat
  }

  clapping = Cue.applause(@hush_end, @hush_end + applause_ms)
  @is_paused = false
  @toffee = fresh_toffee(@recital)
  @holder = none
  enter(:playing, @piece.notes.map(note => Cue.bowed(note)) + [clapping], from)
  note_appearance()
}

action note_appearance() {
  restart if running

  // The first frame draws the recital, which can be slow, and only the second says that it's done.
  @appeared_at = none
  for _ in 0..2 { _ = await Window.next_frame() }

  @appeared_at = stamps.now()
}

pub fn hum() {
  hummer: Hummer = if @recital.is_alone { :you } else { :gran }
  enter(:walking, @outcome.hummed.map(tone => Cue.hummed(tone, hummer)), 0)
}

// She hums on meanwhile.
pub fn look_back() { @scene = :looking_back }

pub fn walk_on() { @scene = :walking }

fn enter(next: Scene, cues: [Cue], from: Int) {
  @is_soundless = not Speaker.begin(cues, from)
  if @is_soundless { return }
  @scene = next
  @music_start = from
  clock.start(from)
}

// `made_at` is the event's time stamp. A slow device may hear of a press seconds later.
pub fn press(take by: Holder, made_at: Int) {
  claim before take_hold(time) {
    last Speaker.clock returned reading and time == reading.soonest
  }

  // While the sound is stopped, for whatever reason, no press reaches the wrapper.
  claim if old @is_paused { take_hold never called }
  claim before take_hold(_) {
    last Speaker.clock returned reading and reading.playback == :running
  }

  // Nor does one before the music starts, or while a kept move has yet to be let go.
  claim before take_hold(time) {
    time >= @music_start and every move in @kept { move.to <= time }
  }

  // Nor one that was made before the recital appeared or its music started, however late it comes.
  claim before take_hold(_) { @appeared_at is some(moment) and made_at >= moment }
  claim before take_hold(time) {
    last stamps.now returned stamp and stamp - made_at < (time - @music_start + 1) * 1000
  }

  if not @is_under_way or @is_demonstration or @holder is not none { return }
  waited_ms = (stamps.now() - made_at) / 1000
  reading = Speaker.clock()
  if reading.playback != :running { return }
  time = reading.soonest
  if not (@music_start <= time < @piece.end) { return }
  if not (@appeared_at is some(moment) and made_at >= moment) { return }
  if time - waited_ms < @music_start { return }
  if @kept.any(move => time < move.to) { return }
  if by is :pointer(_) and time < @pointer_counts_from { return }
  @holder = by
  take_hold(time)
}

fn take_hold(time: Int) {
  claim before Unwrapping.press(_, when) { when == time }
  claim after Unwrapping.press returned some(noise) { Speaker.play(noise) called }
  claim before Speaker.play(noise) {
    Unwrapping.press returned some(noise) and not Speaker.play called
  }

  if @toffee.press(time) is some(noise) { Speaker.play(noise) }
}

pub fn lift(by: Holder) {
  if @holder == by { let_go_now() }
}

fn let_go_now() {
  claim before let_go(time) {
    last Speaker.clock returned reading and time == reading.soonest
  }

  let_go(Speaker.clock().soonest)
}

fn let_go(time: Int) {
  claim before Unwrapping.let_go(_, when) { when == time }
  claim after Unwrapping.let_go returned release {
    (if release.rustle_end is some(end) { Speaker.cut_short(end) called })
      and (if release.creak is some(creak) { Speaker.play(creak) called })
  }

  claim before Speaker.cut_short(end) {
    last Unwrapping.let_go returned release and release.rustle_end == end
  }

  claim before Speaker.play(noise) {
    last Unwrapping.let_go returned release and release.creak == noise and not Speaker.play called
  }

  // The speaker cuts short its latest noise, which mustn't be the creak.
  claim before Speaker.cut_short(_) { not Speaker.play called }

  @holder = none
  release = @toffee.let_go(time)
  if release.rustle_end is some(end) { Speaker.cut_short(end) }
  if release.creak is some(creak) { Speaker.play(creak) }
}

pub fn pause() {
  if not @is_under_way { return }
  let_go_now()
  @is_paused = true
  Speaker.set_paused(true)
}

pub fn resume() {
  @is_paused = false
  Speaker.set_paused(false)
  ignore_second_click()
}

fn ignore_second_click() {
  @pointer_counts_from = max(@pointer_counts_from, Speaker.clock().soonest + double_click_ms)
}

// A key that's let go in another window is never reported, and a hidden tab gets no frames.
task pause_when_away {
  run while @is_under_way

  await Window.wait_for(["blur", "visibilitychange"])

  // A page that's being closed gets those events too, but doesn't live to the end of this wait.
  await sleep(1ms)
  pause()
}

task keep_time {
  run while @is_under_way or @scene == :walking

  var last_frame = await Window.next_frame()
  loop {
    frame = await Window.next_frame()
    was_over = @is_solo_over
    reading = Speaker.clock()
    clock.follow(reading, (frame.round() - last_frame.round()).to_int_clamped())
    last_frame = frame
    if not @is_under_way { continue }

    if clock.reach >= @piece.end { let_go_now() }

    // Nothing changes the verdict once the solo is over, and you might not stay for the applause.
    if @is_solo_over and not was_over { saving.remember_evening() }
    if clock.now >= @hush_end + applause_ms { hum() }
    if reading.playback == :interrupted { pause() }
  }
}

// Every move goes to the speaker during the opening hush, so that no slow frame can delay one.
fn demonstrate(moves: [Hold]) {
  claim before take_hold(time) {
    last Speaker.clock returned reading and time >= reading.soonest
  }

  claim before let_go(time) {
    last Speaker.clock returned reading and time >= reading.soonest
  }

  for move in moves {
    soonest = Speaker.clock().soonest
    take_hold(max(soonest, move.from))
    let_go(max(soonest, move.to))
  }
}
