// What's shown around the edge of a recital: where it has got to, and how to pause it.
import icons { Icon }
import widgets/dialog
import ../clock
import ../evening
import ../gestures { ends_a_tap, ignore_repeat }
import ../hand
import ../rules/listening { is_heard }
import ./rose { Rose }

live heard = evening.piece.tune
  .map(tone => tone.place)
  .filter(place => is_heard(place, evening.piece.notes, hand.drawn_noises, clock.now))

// A small window on the wall, which takes on color as the tune is heard.
pub view TuneSoFar() {
  <g transform="translate(392 250) scale(0.95)">
    <Rose tune={evening.piece.tune} kept={@heard} has_toffee={hand.is_eaten}/>
  </g>
}

pub view Signs() {
  <header>
    <p>
      <b>"Round {evening.piece.round_at(clock.now)} of {evening.piece.rounds.size}"</b>
      <span>"{@heard.size} of {evening.piece.tune.size} notes heard"</span>
    </p>
    if evening.is_demonstration {
      <button class="primary" on.click={evening.begin()}>"My turn"</button>
    }
    <PauseButton/>
  </header>
  if evening.is_paused {
    <dialog.AlertDialog
      class="printed light"
      aria-label="Paused"
      on.close={evening.resume()}
      on.keydown={ignore_repeat(event)}
    >
      <h2>"The bow waits"</h2>
      <div class="choices">
        <button on.click={evening.show_programme()}>"Programme"</button>
        <button on.click={evening.begin()}>"Start again"</button>
        <button class="primary" autofocus on.click={evening.resume()}>"Carry on"</button>
      </div>
    </dialog.AlertDialog>
  }
}

view PauseButton() {
  <button
    class="ghost icon"
    aria-label="Pause"
    on.click={evening.pause()}
    on.pointerup={if ends_a_tap(event) { evening.pause() }}
    // A lone finger's click would land behind the card, and take the focus from "Carry on".
    on.touchstart.prevent={}
  >
    <Icon name={icons.pause}/>
  </button>
}
