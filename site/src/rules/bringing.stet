// Which toffees can be brought to which recitals. Both are given as indexes into `recitals`.
import ./album { Album }
import ./fitting { brought_toffee_plan }
import ./programme { Recital, recitals }
import ./rehearsal { own_toffee_plan }
import ./unwrapping { Hold }

// The searches run when the page is built, so that nobody waits for one.
const plans = recitals.map(tonight => recitals.map(other => search(tonight, other)))

fn search(tonight: Recital, other: Recital) -> List<Hold>? {
  if other.age == tonight.age {
    own_toffee_plan(tonight.piece, tonight.wrapper)
  } else {
    brought_toffee_plan(tonight.piece, other.wrapper)
  }
}

// A perfect way through the recital with this toffee, if there is one.
pub fn demonstration(number: Int, toffee_number: Int) -> List<Hold>? {
  plans[number][toffee_number]
}

// A toffee `wont_fit` if the recital couldn't be perfect with it, however well it was played.
pub type Offer = own | offered | wont_fit | locked

pub fn offer(album: Album, number: Int, toffee_number: Int) -> Offer {
  claim (result == :own) == (toffee_number == number)
  claim (result == :offered)
    == (toffee_number != number
      and album.by_year.has(recitals[number].year())
      and album.by_year.has(recitals[toffee_number].year())
      and demonstration(number, toffee_number) is not none)

  if toffee_number == number { return :own }
  if not (has_window(album, number) and has_window(album, toffee_number)) { return :locked }
  if demonstration(number, toffee_number) is none { :wont_fit } else { :offered }
}

fn has_window(album: Album, number: Int) -> Bool { album.by_year.has(recitals[number].year()) }
