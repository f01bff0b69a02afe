// Which recital you're at, and the way from one scene to the next.
import ./clock
import ./hand
import ./rules/bringing { demonstration }
import ./rules/outcome { judge }
import ./rules/programme { recitals }
import ./rules/takes { Take }
import ./saving
import ./sound/speaker { Cue, Speaker }
import ./sound/voices { Hummer }

// The hush outlasts a beat, so even the last possible creak comes before the applause.
const closing_hush_ms = 1200
const applause_ms = 2600

pub type Scene = years | seated | playing | walking | looking_back

pub var scene = Scene.years
pub var number = 0

// The recital whose toffee you've brought, which is usually this one.
pub var toffee_number = 0
pub var is_paused = false
pub var is_soundless = false

pub live is_under_way = @scene == :playing and not @is_paused
pub live recital = recitals[@number].with_toffee_of(recitals[@toffee_number])
pub live piece = @recital.piece
pub live is_demonstration = hand.this_take.is_demonstration
pub live retakes = hand.this_take.retakes
pub live outcome = judge(@piece, hand.judged_toffee)
live is_solo_over = clock.now >= @piece.end
live hush_end = @piece.end + closing_hush_ms

pub fn show_years() {
  Speaker.silence()
  @scene = :years
}

pub fn take_seat(index: Int) {
  @number = index
  @toffee_number = index
  show_programme()
}

pub fn show_programme() {
  Speaker.silence()
  @scene = :seated
  hand.reset(Take {})
  clock.rewind()
}

pub fn bring_toffee_of(index: Int) {
  // The toffee can't be swapped once an evening has begun.
  claim if old @scene != :seated {
    @toffee_number == old @toffee_number and hand.judged_toffee == old hand.judged_toffee
  }

  if @scene != :seated or saving.offer_of(index) is :wont_fit | :locked { return }
  @toffee_number = index
  hand.reset(Take {})
}

pub fn begin() { start_take(Take {}) }

pub fn demonstrate() {
  plan = demonstration(@number, @toffee_number) else panic("only a toffee that fits is offered")
  start_take(Take.demonstration(plan))
}

pub fn retake(dropped: Int) {
  if @scene != :looking_back or @is_demonstration { return }
  start_take(hand.this_take.retake(hand.judged_toffee.moves, dropped))
}

fn start_take(take next: Take) {
  // Every take starts with the programme's toffee, and with tonight's beat for its creaks.
  claim before enter(_, _, _) {
    hand.judged_toffee.wrapper == @recital.wrapper and hand.judged_toffee.beat == @piece.beat
  }

  ends_a_pause = @scene == :playing and @is_paused
  @is_paused = false
  hand.reset(next)
  clapping = Cue.applause(@hush_end, @hush_end + applause_ms)
  cues = @piece.notes.map(note => Cue.bowed(note)) + [clapping]
  enter(:playing, cues, hand.this_take.music_start)
  if @is_soundless { return }
  hand.note_appearance()
  if ends_a_pause { hand.ignore_second_click() }
  hand.play_script()
}

pub fn hum() {
  hummer: Hummer = if @recital.is_alone { :you } else { :gran }
  enter(:walking, @outcome.hummed.map(tone => Cue.hummed(tone, hummer)), 0)
}

// She hums on meanwhile.
pub fn look_back() { @scene = :looking_back }

pub fn walk_on() { @scene = :walking }

fn enter(next: Scene, cues: [Cue], from: Int) {
  @is_soundless = not Speaker.begin(cues, from)
  if @is_soundless { return }
  @scene = next
  clock.start(from)
}

pub fn pause() {
  if not @is_under_way { return }
  hand.let_go_now()
  @is_paused = true
  Speaker.set_paused(true)
}

pub fn resume() {
  @is_paused = false
  Speaker.set_paused(false)
  hand.ignore_second_click()
}

// A key that's let go in another window is never reported, and a hidden tab gets no frames.
task pause_when_away {
  run while @is_under_way

  await Window.wait_for(["blur", "visibilitychange"])

  // A page that's being closed gets those events too, but doesn't live to the end of this wait.
  await sleep(1ms)
  pause()
}

task keep_time {
  run while @is_under_way or @scene == :walking

  var last_frame = await Window.next_frame()
  loop {
    frame = await Window.next_frame()
    was_over = @is_solo_over
    reading = Speaker.clock()
    clock.follow(reading, (frame.round() - last_frame.round()).to_int_clamped())
    last_frame = frame
    if not @is_under_way { continue }

    if clock.reach >= @piece.end { hand.let_go_now() }

    // Nothing changes the verdict once the solo is over, and you might not stay for the applause.
    if @is_solo_over and not was_over { saving.remember_evening() }
    if clock.now >= @hush_end + applause_ms { hum() }
    if reading.playback == :interrupted { pause() }
  }
}
