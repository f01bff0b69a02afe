import site
import ./evening
import ./sound/speaker { Speaker }
import ./sound/web_speaker { WebSpeaker }
import ./views/programme_card { ProgrammeCard }
import ./views/recital { RecitalScene }
import ./views/walk { WalkScene }
import ./views/years { YearsScene }

const config = site.Config { base: "./" }

with Speaker = WebSpeaker {}

fn hear_key_down(event: KeyEvent) {
  if not evening.is_under_way { return }
  match event.key {
    " " if not evening.is_demonstration => if not event.repeat { evening.press(:space_bar) }
    "Escape" => if not event.repeat { evening.pause() }
    else => return
  }

  event.prevent_default()
}

fn hear_key_up(event: KeyEvent) {
  if not evening.is_under_way or evening.is_demonstration or event.key != " " { return }

  // Some browsers would click the Pause button now, if it had the focus.
  event.prevent_default()
  evening.lift(:space_bar)
}

view Page() {
  <main class="dark" on.keydown={hear_key_down(event)} on.keyup={hear_key_up(event)}>
    match evening.scene {
      :years => <YearsScene/>
      :seated | :playing => <RecitalScene/>
      :walking => <WalkScene/>
    }
    if evening.scene == :seated { <ProgrammeCard/> }
  </main>
}
