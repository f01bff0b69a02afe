// The room that the two searches leave for a player's timing.
import ./listening { Noise }

// A plan has to work when all of it is this much early or late. Each peel also gets this long to
// spare, in all, so holds that are cut short soon add up to a wrapped toffee.
pub const leeway_ms = 100

// Each noise grows to cover all that it would if it were early or late by the leeway.
pub fn widened(noises: [Noise], leeway: Int) -> List<Noise> {
  noises.map(noise => Noise { ..noise, start: noise.start - leeway, end: noise.end + leeway })
}
