// The album that this browser keeps.
import storage
import ./evening
import ./rules/album { Album, Memory }
import ./rules/bringing { Offer, offer }
import ./rules/programme { Recital }

live saved = storage.slot("toffee-album", Album {})

pub fn memory_of(which: Recital) -> Memory? { @saved.value.by_year.get(which.year()) }

// Whether the toffee of the recital at this index can be brought tonight.
pub fn offer_of(index: Int) -> Offer { offer(@saved.value, evening.number, index) }

pub fn remember_evening() {
  if not evening.is_demonstration and evening.toffee_number == evening.number { save_window() }
}

fn save_window() {
  // The album is only for a year's own toffee.
  proved require evening.toffee_number == evening.number

  (year, memory) = (evening.recital.year(), Memory.of(evening.outcome, evening.retakes > 0))
  @saved.change(it => it.remember(year, memory))
}
