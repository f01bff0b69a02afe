// The best evening that you've had in each year.
import json { Json }
import ./outcome { Outcome }

// `kept` lists the places in the tune that were hummed.
pub data Memory is Json {
  is_unwrapped: Bool,
  is_unnoticed: Bool,
  kept: List<Int>,
  is_retaken: Bool = false,
}

pub data Album is Json { by_year: Map<Int, Memory> = Map() }

pub fn Memory.of(outcome: Outcome, is_retaken: Bool) -> Memory {
  Memory {
    is_unwrapped: outcome.is_unwrapped,
    is_unnoticed: outcome.times_noticed == 0,
    kept: outcome.hummed.map(tone => tone.place),
    is_retaken,
  }
}

// The toffee comes first, since sitting still is all that the other two aims take.
fn Memory.merit(self) -> (Bool, Int, Bool, Bool) {
  (@is_unwrapped, @kept.size, @is_unnoticed, not @is_retaken)
}

spec fn is_better(one: Memory, other: Memory) -> Bool {
  if one.is_unwrapped != other.is_unwrapped { return one.is_unwrapped }
  if one.kept.size != other.kept.size { return one.kept.size > other.kept.size }
  if one.is_unnoticed != other.is_unnoticed { return one.is_unnoticed }
  other.is_retaken and not one.is_retaken
}

pub fn Album.remember(edit self, year: Int, memory: Memory) {
  claim @by_year.has(year)
  claim if old @by_year.get(year) is some(best) and is_better(best, memory) {
    @by_year.get(year) == best
  } else {
    @by_year.get(year) == memory
  }

  claim every other: Int {
    other == year or @by_year.get(other) == old @by_year.get(other)
  }

  // No window ever gets worse, and one that's marked as retaken has gained something by it.
  claim every other, before in old @by_year {
    @by_year.get(other) is some(after) and not is_better(before, after)
  }

  claim every other, before in old @by_year {
    if @by_year.get(other) is some(after) and after.is_retaken and not before.is_retaken {
      (after.is_unwrapped and not before.is_unwrapped)
        or after.kept.size > before.kept.size
        or (after.is_unnoticed and not before.is_unnoticed)
    }
  }

  if @by_year.get(year) is some(best) and best.merit() > memory.merit() { return }
  @by_year[year] = memory
}
