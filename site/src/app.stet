import site
import ./evening
import ./gestures { hear_key_down, listen_to_space_bar }
import ./hand
import ./rules/album { Album }
import ./rules/performing { perform_until }
import ./rules/unwrapping { Unwrapping }
import ./saving
import ./sound/speaker { Speaker }
import ./sound/web_speaker { WebSpeaker }
import ./views/look_back { LookBackScene }
import ./views/programme_card { ProgrammeCard }
import ./views/recital { RecitalScene }
import ./views/walk { WalkScene }
import ./views/years { YearsScene }

const config = site.Config { base: "./" }

with Speaker = WebSpeaker {}

// Only these two functions work the wrapper or sound it, and they claim to keep the two in step.
// The drawing of a script has a toffee of its own.
claim never uses Unwrapping.press except [hand.take_hold, perform_until]
claim never uses Unwrapping.let_go except [hand.let_go, perform_until]
claim never uses Speaker.play except [hand.take_hold, hand.let_go]
claim never uses Speaker.cut_short except [hand.let_go]

// Each of their callers claims that its move isn't too early for the speaker to act on, apart from
// a retake, whose kept moves have the times that they had before.
claim never uses hand.take_hold except [hand.press, hand.play_script]
claim never uses hand.let_go except [hand.let_go_now, hand.play_script]

// Only this changes the album, and it can't be called with another year's toffee.
claim never uses Album.remember except [saving.save_window]
claim never uses Storage.set except [saving.save_window]

view Page() {
  <main class="dark" on.mount={listen_to_space_bar()} on.keydown={hear_key_down(event)}>
    match evening.scene {
      :years => <YearsScene/>
      :seated | :playing => <RecitalScene/>
      :walking => <WalkScene/>
      :looking_back => <LookBackScene/>
    }
    if evening.scene == :seated { <ProgrammeCard/> }
  </main>
}
