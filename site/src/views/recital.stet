// The chapel during a recital. The whole picture is the wrapper's button.
import browser
import ../evening
import ../rules/listening { disturbances, is_clean }
import ../stamps
import ./chapel { Chapel }
import ./congregation { Congregation, Violinist }
import ./family { InThePew, Mood }
import ./glass { EastWindow }
import ./marks { NoiseMarks }
import ./signs { Signs, TuneSoFar }
import ./stage { Layer, hue_of }
import ./toffee { NextMove, Toffee }

const glare_ms = 2000

live sounding = evening.piece.note_at(evening.now)
live noticed = disturbances(evening.piece.notes, evening.noises).filter(time => time <= evening.now)
live is_glaring = @noticed.any(time => evening.now < time + glare_ms)

fn grans_mood() -> Mood {
  if @sounding is some(note) and not is_clean(note, evening.noises) { return :interrupted }
  if evening.is_eaten { :chewing } else { :listening }
}

// The bow goes down on one note and up on the next, and waits where it is through a rest.
fn bow_stroke() -> F64 {
  index = evening.piece.notes.find_last_where(note => note.start <= evening.now) else return 1.0
  note = evening.piece.notes[index]
  travel = 2.0 * min(1.0, F64(evening.now - note.start) / F64(note.end - note.start)) - 1.0
  if index % 2 == 0 { -travel } else { travel }
}

// The picture keeps a pointer that strays off it, for as long as its main button is down. With an
// `on.pointermove`, it would keep it until the last button was up.
fn follow_main_button(picture: SVGSVGElement) {
  picture.on_pointerdown(event => if event.button == 0 { press_on(picture, event) })

  // While another button is down, a change to the main one comes as a move. `buttons` has a bit
  // for each one that's down, and the lowest is the main one's.
  picture.on_pointermove(event => {
    if event.button != 0 or event.buttons <= 1 { return }
    if event.buttons % 2 == 1 {
      press_on(picture, event)
    } else {
      evening.lift(:pointer(event.pointer_id))
      picture.release_pointer_capture(event.pointer_id)
    }
  })
}

fn press_on(picture: SVGSVGElement, event: browser.PointerEvent) {
  evening.press(:pointer(event.pointer_id), stamps.of(event))

  // This is refused if the pointer has already gone.
  picture.set_pointer_capture(event.pointer_id) catch _ {}
}

pub view RecitalScene() {
  <Chapel/>
  <Layer
    id="chapel"
    role="img"
    aria-label="The chapel"
    on.mount={follow_main_button(element)}
    on.pointerup={evening.lift(:pointer(event.id))}
    on.pointercancel={evening.lift(:pointer(event.id))}
    // A finger that's lifted mustn't click a card that has come up under it.
    on.touchstart.prevent={}
    on.contextmenu.prevent={}
  >
    <ColoredLight/>
    <TuneSoFar/>
    <EastWindow><NoiseMarks/></EastWindow>
    <Violinist stroke={bow_stroke()} is_playing={@sounding is not none}/>
    <Congregation upset={if @is_glaring { @noticed.size } else { 0 }}/>
    <InThePew
      age={evening.recital.age}
      is_alone={evening.recital.is_alone}
      mood={grans_mood()}
      is_blushing={@is_glaring}
    />
    <g transform="translate(0 750)"><Toffee/></g>
  </Layer>
  if evening.scene == :playing {
    <NextMove/>
    <Signs/>
  }
}

// The pane that's sounding throws its color on the walls.
view ColoredLight() {
  <defs>
    <radialGradient id="colored-light">
      <stop
        class="spill"
        offset="0.2"
        stop-color="hsl({hue_of(@sounding?.pitch else 71)} 90% 60%)"
        stop-opacity={0.13 * F64(@sounding?.loudness.level else 0)}
      />
      <stop offset="1" stop-color="#403050" stop-opacity="0"/>
    </radialGradient>
  </defs>
  <path
    fill="url(#colored-light)"
    fill-rule="evenodd"
    d="M -640 -20 H 640 V 900 H -640 Z {glass.outline}"
  />
}
