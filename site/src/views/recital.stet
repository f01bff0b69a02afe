// The chapel during a recital. The whole picture is the wrapper's button.
import browser
import ../clock
import ../evening
import ../gestures { listen_to_pointers }
import ../hand
import ../rules/listening { disturbances, is_clean }
import ./chapel { Chapel }
import ./congregation { Congregation, Violinist }
import ./family { InThePew, Mood }
import ./glass { EastWindow }
import ./marks { NoiseMarks }
import ./signs { Signs, TuneSoFar }
import ./stage { Layer, hue_of }
import ./toffee { NextMove, Toffee }

const glare_ms = 2000

live sounding = evening.piece.note_at(clock.now)

live noticed =
  disturbances(evening.piece.notes, hand.drawn_noises).filter(time => time <= clock.now)

live is_glaring = @noticed.any(time => clock.now < time + glare_ms)

fn grans_mood() -> Mood {
  if @sounding is some(note) and not is_clean(note, hand.drawn_noises) { return :interrupted }
  if hand.is_eaten { :chewing } else { :listening }
}

// The bow goes down on one note and up on the next, and waits where it is through a rest.
fn bow_stroke() -> F64 {
  index = evening.piece.notes.find_last_where(note => note.start <= clock.now) else return 1.0
  note = evening.piece.notes[index]
  travel = 2.0 * min(1.0, F64(clock.now - note.start) / F64(note.end - note.start)) - 1.0
  if index % 2 == 0 { -travel } else { travel }
}

pub view RecitalScene() {
  <Chapel/>
  <Layer id="chapel" role="img" aria-label="The chapel" on.mount={listen_to_pointers(element)}>
    <ColoredLight/>
    <TuneSoFar/>
    <EastWindow><NoiseMarks/></EastWindow>
    <Violinist stroke={bow_stroke()} is_playing={@sounding is not none}/>
    <Congregation upset={if @is_glaring { @noticed.size } else { 0 }}/>
    <InThePew
      age={evening.recital.age}
      is_alone={evening.recital.is_alone}
      mood={grans_mood()}
      is_blushing={@is_glaring}
    />
    <g transform="translate(0 750)"><Toffee/></g>
  </Layer>
  if evening.scene == :playing {
    <NextMove/>
    <Signs/>
  }
}

// The pane that's sounding throws its color on the walls.
view ColoredLight() {
  <defs>
    <radialGradient id="colored-light">
      <stop
        class="spill"
        offset="0.2"
        stop-color="hsl({hue_of(@sounding?.pitch else 71)} 90% 60%)"
        stop-opacity={0.13 * F64(@sounding?.loudness.level else 0)}
      />
      <stop offset="1" stop-color="#403050" stop-opacity="0"/>
    </radialGradient>
  </defs>
  <path
    fill="url(#colored-light)"
    fill-rule="evenodd"
    d="M -640 -20 H 640 V 900 H -640 Z {glass.outline}"
  />
}
