import site
import ./evening
import ./sound/speaker { Speaker }
import ./sound/web_speaker { WebSpeaker }
import ./views/glass { EastWindow }
import ./views/stage { Layer }

const config = site.Config { base: "./" }

with Speaker = WebSpeaker {}

fn hear_key(event: KeyEvent) {
  if evening.scene != :playing or event.key != " " { return }
  event.prevent_default()
  if not event.repeat { evening.press(:key(event.code)) }
}

view Page() {
  <main class="dark" on.keydown={hear_key(event)} on.keyup={evening.lift(:key(event.code))}>
    <Layer
      role="img"
      aria-label="The chapel"
      on.pointerdown={if event.button == 0 { evening.press(:pointer(event.id)) }}
      on.pointermove={}
      on.pointerup={evening.lift(:pointer(event.id))}
      on.pointercancel={evening.lift(:pointer(event.id))}
    >
      <EastWindow></EastWindow>
    </Layer>
    if evening.scene == :waiting {
      <button class="primary" style.position="relative" autofocus on.click={evening.begin()}>
        "Begin"
      </button>
    }
  </main>
}
