// The clock by which a browser stamps its events, in microseconds. Unlike the recital's, it never
// stops or starts again.
import browser

pub fn made_at_us(event: Event) -> Int { in_micros(event.time_stamp) }

pub fn now_us() -> Int { in_micros(window.performance.now()) }

fn in_micros(ms: F64) -> Int { (ms * 1000.0).round().to_int_clamped() }
