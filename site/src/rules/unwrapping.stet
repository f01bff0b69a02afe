// A toffee in the hand. Pressing and letting go are the only things that change it, and each of
// them returns the noises that it makes, so the page sounds the very noises that are judged.
import ./listening { Noise }
import ./music { ring_ms }

pub const crackle_ms = 180
pub const creak_ms = 160

// A peel begins by finding the edge, which rustles and gets nowhere. So tapping never peels.
pub const find_edge_ms = 150

// No noise is short enough to hide in the ring of a note that has ended.
claim crackle_ms > ring_ms and creak_ms > ring_ms and find_edge_ms > ring_ms

// Fingers need this long from one twist to the next, or one note could hide them all.
pub const regrip_ms = 450

pub type Step = twist | peel(ms: Size)
pub data Wrapper { steps: List<Step>, is_stiff: Bool = false }

pub type Grip = loose | twisting | peeling(rustle: Noise)

// A press and its release.
pub data Hold { from: Int, to: Int }

// What letting go does to the sound: it may stop a rustle, and it may bring on a creak.
pub data Release { rustle_end: Int? = none, creak: Noise? = none }

pub type Unwrapping {
  pub readonly wrapper: Wrapper,
  pub readonly beat: Int,
  pub readonly grip: Grip = :loose,
  pub readonly steps_done: Int = 0,
  pub readonly next_twist_at: Int = 0,
  peeled_ms: Int = 0,
  // Every noise but a rustle that's still being held.
  settled: List<Noise> = [],
  // The holds that made a noise. One that began at `pressed_at` joins them when it's let go.
  pub readonly moves: List<Hold> = [],
  pressed_at: Int = 0,
}
  claim 0 <= @steps_done <= @wrapper.steps.size
  // No twist comes undone without its crackle.
  claim @settled.count(noise => noise.kind == :crackle)
    == @wrapper.steps[..@steps_done].count(step => step == :twist)
  // Once the edge is found, a peel gets a millisecond further for each millisecond of rustling.
  claim @settled.sum(peeling_in) == @wrapper.steps[..@steps_done].sum(peeling_for) + @peeled_ms
  // A peel is done as soon as it has had its time.
  claim @peeled_ms == 0
    or (@wrapper.steps.get(@steps_done) is some(:peel(whole)) and 0 < @peeled_ms < whole)
  // A rustle that's held will last just long enough to finish its peel.
  claim if @grip is :peeling(rustle) {
    rustle.kind == :rustle
      and @wrapper.steps.get(@steps_done) is some(:peel(whole))
      and @peeled_ms + peeling_in(rustle) == whole
  }
  claim every noise in @settled { noise.end - noise.start > ring_ms }
  claim every noise in @settled {
    noise.kind != :crackle or noise.start + regrip_ms <= @next_twist_at
  }
  // Each noise begins at its move's press, or for a creak, a beat after its move's release.
  claim @settled.size
    == (if @wrapper.is_stiff { 2 * @moves.size } else { @moves.size })
      + (if @grip == :twisting { 1 } else { 0 })
  claim every index, noise in @settled {
    match @moves.get(if @wrapper.is_stiff { index / 2 } else { index }) {
      some(move) => comes_of(noise, move, @beat)
      none => noise.kind == :crackle and noise.start == @pressed_at
    }
  }
  claim if @grip is :peeling(rustle) { rustle.start == @pressed_at }

spec fn comes_of(noise: Noise, move: Hold, beat: Int) -> Bool {
  noise.start == (if noise.kind == :creak { move.to + beat } else { move.from })
}

pub spec fn peeling_in(noise: Noise) -> Int {
  if noise.kind == :rustle { noise.end - noise.start - find_edge_ms } else { 0 }
}

pub spec fn peeling_for(step: Step) -> Int {
  if step is :peel(ms) { ms } else { 0 }
}

pub fn Unwrapping.new(take wrapper: Wrapper, beat: Int) -> Unwrapping {
  claim result.wrapper == wrapper and result.beat == beat and result.noises(0).is_empty()

  Unwrapping { wrapper, beat }
}

pub fn Unwrapping.step(self) -> Step? { @wrapper.steps.get(@steps_done) }

pub fn Unwrapping.is_open(self) -> Bool { @steps_done == @wrapper.steps.size }

// Everything that has sounded or is bound to. A rustle that's held has sounded until `now`.
pub fn Unwrapping.noises(self, now: Int) -> List<Noise> {
  claim if @grip is :peeling(rustle) {
    result == @settled + [cut_short(rustle, now)]
  } else {
    result == @settled
  }

  :peeling(rustle) = @grip else return @settled
  @settled + [cut_short(rustle, now)]
}

// Each move has one noise, and then a creak if the wrapper is stiff.
pub fn Unwrapping.noises_per_move(self) -> Int {
  if @wrapper.is_stiff { 2 } else { 1 }
}

// Which of the moves made the noise at this index.
pub fn Unwrapping.move_behind(self, index: Int) -> Int {
  claim if @grip == :loose and @settled.get(index) is some(noise) {
    @moves.get(result) is some(move) and comes_of(noise, move, @beat)
  }

  index / @noises_per_move()
}

pub fn Unwrapping.twists_left(self) -> Int {
  claim result + @settled.count(noise => noise.kind == :crackle)
    == @wrapper.steps.count(step => step == :twist)

  @wrapper.steps[@steps_done..].count(step => step == :twist)
}

pub fn Unwrapping.peeling_left(self) -> Int {
  @wrapper.steps[@steps_done..].sum(step => if step is :peel(ms) { Int(ms) } else { 0 })
    - @peeled_ms
}

// How much of the present step has been peeled, from 0 to 1.
pub fn Unwrapping.peeled_share(self, now: Int) -> F64 {
  some(:peel(whole)) = @step() else return 0.0
  held = if @grip is :peeling(rustle) { peeled_by(cut_short(rustle, now)) } else { 0 }
  F64(@peeled_ms + held) / F64(whole)
}

fn cut_short(rustle: Noise, time: Int) -> Noise {
  claim result.kind == rustle.kind and result.start == rustle.start

  // It stops when it's let go, but not before the edge is found, nor after the peel is done.
  spec edge_found = rustle.start + find_edge_ms
  claim if edge_found <= time <= rustle.end { result.end == time }
  claim if time < edge_found <= rustle.end { result.end == edge_found }
  claim if time > rustle.end { result.end == rustle.end }

  Noise { ..rustle, end: min(rustle.end, max(time, rustle.start + find_edge_ms)) }
}

fn peeled_by(rustle: Noise) -> Int { rustle.end - rustle.start - find_edge_ms }

// Returns the noise that starts. A rustle lasts until its peel is done, unless it's let go sooner.
pub fn Unwrapping.press(edit self, time: Int) -> Noise? {
  claim @wrapper == old @wrapper and @beat == old @beat
  claim if result is some(noise) { noise.start == time } else { identical(self, old self) }
  claim if result is some(noise) {
    if old @step() == some(:twist) {
      @settled == old @settled + [noise] and noise.kind == :crackle
    } else {
      @settled == old @settled and @grip == :peeling(noise)
    }
  }

  // A press is refused only by a hand that's full, a toffee that's open or a twist that's too soon.
  claim (result is none)
    == old (@grip != :loose or @is_open() or (@step() == some(:twist) and time < @next_twist_at))
  claim if result is some(noise) and noise.kind == :crackle {
    @next_twist_at == time + regrip_ms and every earlier in old @settled {
      earlier.kind != :crackle or earlier.start + regrip_ms <= time
    }
  } else {
    @next_twist_at == old @next_twist_at
  }

  if @grip != :loose { return none }
  match try @step() {
    :twist => {
      if time < @next_twist_at { return none }
      crackle = Noise { kind: :crackle, start: time, end: time + crackle_ms }
      @grip = :twisting
      @pressed_at = time
      @steps_done += 1
      @next_twist_at = time + regrip_ms
      @settled.push(crackle)
      crackle
    }
    :peel(whole) => {
      rustle = Noise { kind: :rustle, start: time, end: time + find_edge_ms + whole - @peeled_ms }
      @grip = :peeling(rustle)
      @pressed_at = time
      rustle
    }
  }
}

pub fn Unwrapping.let_go(edit self, time: Int) -> Release {
  // A stiff wrapper creaks exactly a beat after it's let go, and no other wrapper ever does.
  claim (result.creak is not none) == (@wrapper.is_stiff and old @grip != :loose)
  claim if result.creak is some(creak) { creak.start == time + @beat and @settled.last() == creak }
  claim @grip == :loose
  claim @wrapper == old @wrapper and @beat == old @beat and @next_twist_at == old @next_twist_at

  // The noises that are kept for judging change just as the release says that the sound does.
  claim if old @grip is :peeling(held) {
    result.rustle_end == cut_short(held, time).end
  } else {
    result.rustle_end is none
  }

  claim if result.creak is some(creak) {
    @settled == old @noises(time) + [creak]
  } else {
    @settled == old @noises(time)
  }

  if @grip == :loose { return Release {} }
  var rustle_end: Int? = none
  if @grip is :peeling(whole) {
    rustle = cut_short(whole, time)
    if rustle == whole {
      @steps_done += 1
      @peeled_ms = 0
    } else {
      @peeled_ms += peeled_by(rustle)
    }

    @settled.push(rustle)
    rustle_end = rustle.end
  }

  @grip = :loose
  @moves.push(Hold { from: @pressed_at, to: time })
  if not @wrapper.is_stiff { return Release { rustle_end } }

  creak = Noise { kind: :creak, start: time + @beat, end: time + @beat + creak_ms }
  @settled.push(creak)
  Release { rustle_end, creak }
}
