// The first screen, which is also the last: a window for each year that you've been.
import ../evening
import ../rules/album { Memory }
import ../rules/pieces { lullaby }
import ../rules/programme { Recital, recitals }
import ../saving
import ./rose { Rose }
import ./stage { Layer }
import ./street { Street, Walkers }

pub view YearsScene() {
  live next = recitals.find_where(recital => saving.memory_of(recital) is none)
  live latest = recitals[@next else (recitals.size - 1)]

  <Street window_y={510}>
    <Rose tune={lullaby.tune} kept={lullaby.tune.map(tone => tone.place)} has_toffee={true}/>
  </Street>
  <Layer aria-hidden="true">
    <Walkers age={@latest.age} is_alone={@latest.is_alone} is_humming={false}/>
  </Layer>
  <header>
    <h1>"Toffee " <small>"for the Slow Movement"</small></h1>
    if @next is some(number) {
      <p>
        "Gran would like a toffee, and the solo has just begun. Hide each crackle under a note, "
        "but every note that you use is one that she won’t hear."
      </p>
      <button class="primary" autofocus on.click={evening.take_seat(number)}>
        "Take your seat"
      </button>
    } else {
      <p tabindex="-1" autofocus>
        "Thirty-nine winters, and these are the seven that you can still hum. Any of them will "
        "have you back."
      </p>
    }
  </header>
  <nav aria-label="The years">
    for number, recital in recitals {
      <button
        class="plain"
        disabled={number > (@next else number)}
        on.click={evening.take_seat(number)}
      >
        <Year recital={recital} memory={saving.memory_of(recital)}/>
      </button>
    }
  </nav>
}

view Year(recital: Recital, memory: Memory?) {
  <svg viewBox="-110 -110 220 220" aria-hidden="true">
    <Rose
      tune={recital.piece.tune}
      kept={memory?.kept else []}
      has_toffee={memory?.is_unwrapped else false}
    />
  </svg>
  <b>"{recital.year()} "</b>
  <span>
    if memory is some(past) { {caption(past, recital)} } else { "aged {recital.age}" }
  </span>
  if memory is some(past) and past.is_retaken { <small>" retaken"</small> }
}

fn caption(memory: Memory, recital: Recital) -> Text {
  gaps = recital.piece.tune.size - memory.kept.size
  if not memory.is_unwrapped { return "no toffee" }
  if gaps > 0 { return gaps.with_noun("gap", "gaps") }
  if memory.is_unnoticed { "perfect" } else { "heads turned" }
}
