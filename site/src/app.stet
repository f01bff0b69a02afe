import site
import ./evening
import ./sound/speaker { Speaker }
import ./sound/web_speaker { WebSpeaker }
import ./views/programme_card { ProgrammeCard }
import ./views/recital { RecitalScene }
import ./views/walk { WalkScene }
import ./views/years { YearsScene }

const config = site.Config { base: "./" }

with Speaker = WebSpeaker {}

fn hear_key(event: KeyEvent) {
  if evening.scene != :playing or event.key != " " { return }
  event.prevent_default()
  if not event.repeat { evening.press(:key(event.code)) }
}

view Page() {
  <main class="dark" on.keydown={hear_key(event)} on.keyup={evening.lift(:key(event.code))}>
    match evening.scene {
      :years => <YearsScene/>
      :seated | :playing => <RecitalScene/>
      :walking => <WalkScene/>
    }
    if evening.scene == :seated { <ProgrammeCard/> }
  </main>
}
