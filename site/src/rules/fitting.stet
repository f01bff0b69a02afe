// Finds a perfect way through a recital with another year's toffee, for which its piece wasn't
// written. The search in rehearsal.stet presses only as a note begins, so it misses many such ways,
// and can take minutes to give up. This one may press at any moment, and its only guess is which
// playing of a note to leave for her.
import ./leeway { leeway_ms, widened }
import ./listening { NoiseKind, humming }
import ./music { Note, Piece, ring_ms }
import ./outcome { judge }
import ./performing { perform }
import ./unwrapping { Hold, Wrapper, crackle_ms, creak_ms, find_edge_ms, regrip_ms }

// The last has no room to spare, so that a way isn't missed for being tight.
const leeways = [leeway_ms, 50, 25, 0]

// Both of its ends belong to it.
data Stretch { from: Int, to: Int }

// The search only proposes a plan. It's the judge of a real recital that accepts it.
pub fn brought_toffee_plan(piece: Piece, wrapper: Wrapper) -> List<Hold>? {
  for leeway in leeways {
    plan = plan_sparing(piece, wrapper, [], leeway) else continue
    if judge(piece, perform(piece, wrapper, plan)).is_perfect() { return plan }
  }

  none
}

// If the quickest way loses a note, one of that note's playings has to be spared too.
fn plan_sparing(piece: Piece, wrapper: Wrapper, spared: [Note], leeway: Int) -> List<Hold>? {
  plan = try quickest_plan(piece, wrapper, spared, leeway)
  blurred = widened(perform(piece, wrapper, plan).noises(piece.end), leeway)
  hummed = humming(piece, blurred)
  lost = piece.tune.first_where(tone => not hummed.has(tone)) else return plan
  for note in piece.notes.filter(it => it.place == lost.place) {
    if plan_sparing(piece, wrapper, spared + [note], leeway) is some(found) { return found }
  }

  none
}

// Takes every chance that turns no heads and covers no spared note. Nothing is gained by waiting,
// so if this doesn't open the toffee, no way that spares those notes does.
fn quickest_plan(piece: Piece, wrapper: Wrapper, spared: [Note], leeway: Int) -> List<Hold>? {
  twists = starts_within(cover_for(:crackle, piece, spared, leeway), crackle_ms)
  creaks = starts_within(cover_for(:creak, piece, spared, leeway), creak_ms)
  releases: List<Stretch> = if wrapper.is_stiff {
    creaks.map(it => Stretch { from: it.from - piece.beat, to: it.to - piece.beat })
  } else {
    [Stretch { from: 0, to: piece.end }]
  }

  var plan = List<Hold>(), next_twist_at = 0
  for step in wrapper.steps {
    free_at = (plan.last()?.to else 0) + leeway
    match step {
      :twist => {
        from = try earliest(twists, max(free_at, next_twist_at))
        plan.push(Hold { from, to: try earliest(releases, from + leeway) })
        next_twist_at = from + regrip_ms + leeway
      }
      :peel(ms) => {
        cover = cover_for(:rustle, piece, spared, leeway)
        plan.append(try peeling(ms, cover, releases, free_at, leeway))
      }
    }
  }

  plan
}

// One hold to each stretch of cover, until the peel is done.
fn peeling(
  ms: Int,
  cover: [Stretch],
  releases: [Stretch],
  free_at: Int,
  leeway: Int,
) -> List<Hold>? {
  var holds = List<Hold>(), left = ms
  for stretch in cover {
    from = max(stretch.from, free_at)
    edge_found = from + find_edge_ms
    if edge_found + left <= stretch.to {
      return holds + [Hold { from, to: try earliest(releases, edge_found + left + leeway) }]
    }

    to = latest(releases, stretch.to) else continue
    if to <= edge_found + leeway { continue }
    holds.push(Hold { from, to })
    left -= to - edge_found
  }

  none
}

// Where a noise of this kind can sound, in order, and stay hidden and clear of the spared notes
// even if it's early or late by the leeway.
fn cover_for(kind: NoiseKind, piece: Piece, spared: [Note], leeway: Int) -> List<Stretch> {
  var cover = List<Stretch>()
  for note in piece.notes.filter(it => it.loudness.level >= kind.cover.level) {
    if cover.last() is some(last) and last.to >= note.start {
      cover[cover.size - 1].to = note.end + ring_ms
    } else {
      cover.push(Stretch { from: note.start, to: note.end + ring_ms })
    }
  }

  for note in spared { cover = cover.flat_map(stretch => around(note, stretch)) }

  cover
    .map(it => Stretch { from: it.from + leeway, to: it.to - leeway })
    .filter(it => it.from < it.to)
}

fn around(note: Note, stretch: Stretch) -> List<Stretch> {
  before = Stretch { ..stretch, to: min(stretch.to, note.start) }
  after = Stretch { ..stretch, from: max(stretch.from, note.end) }
  [before, after].filter(it => it.from < it.to)
}

// The moments at which a noise of this length can begin, and end within the same stretch.
fn starts_within(cover: [Stretch], length: Int) -> List<Stretch> {
  cover.map(it => Stretch { ..it, to: it.to - length }).filter(it => it.from <= it.to)
}

fn earliest(stretches: [Stretch], not_before: Int) -> Int? {
  stretches.first_where(it => it.to >= not_before).map(it => max(it.from, not_before))
}

fn latest(stretches: [Stretch], not_after: Int) -> Int? {
  stretches.last_where(it => it.from <= not_after).map(it => min(it.to, not_after))
}
