// The speaker's clock, as the pictures follow it. Times are in milliseconds.
import ./sound/speaker { Reading, Speaker }

// The moment that's being heard, and how much later than that a noise made now would sound.
pub var now = 0
var lag = 0
pub live reach = @now + @lag

// The moment from which the speaker was last told to play.
var started_from = 0

pub fn rewind() { @now = 0 }

// The speaker has just begun, and is a little short of this moment.
pub fn start(from: Int) {
  @started_from = from
  show_moment(Speaker.clock().heard)
}

// An audio clock moves in jumps. The picture moves with the frames and is steered toward it, but
// never gets ahead of it.
pub fn follow(reading: Reading, elapsed: Int) {
  behind = reading.heard - (@now + elapsed)
  show_moment(if 0 <= behind <= 60 { @now + elapsed + behind / 6 } else { reading.heard })
  @lag = reading.soonest - reading.heard
}

// A retake's glass waits for its music, or panes would cross the line in silence.
fn show_moment(time: Int) {
  @now = if @started_from > 0 { max(time, @started_from) } else { time }
}
