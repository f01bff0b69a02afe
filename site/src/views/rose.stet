// A tune as a rose window. It has a petal for each note, clockwise from the top.
import math { pi }
import ../rules/music { Tone }
import ./stage { hue_of }

// `kept` lists places in the tune, and the other petals are clear. The window is drawn around the
// origin, with a radius of 110.
pub view Rose(tune: [Tone], kept: [Int], has_toffee: Bool, lit: Int? = none) {
  <g class="rose">
    <circle class="stone" r="106"/>
    for tone in tune {
      <g
        class="petal"
        class.kept={kept.has(tone.place)}
        class.clear={not kept.has(tone.place)}
        class.lit={lit == tone.place}
        style.--hue={hue_of(tone.pitch)}
        transform="rotate({360.0 * F64(tone.place) / F64(tune.size)})"
      >
        <Petal slope={(pi / F64(tune.size)).tan()}/>
      </g>
    }
    <g class="hub" class.kept={has_toffee}>
      <circle r="21"/>
      <path d="M -8 0 l -9 -7 v 14 z M 8 0 l 9 -7 v 14 z"/>
      <ellipse rx="10" ry="7.5"/>
    </g>
  </g>
}

// `slope` is how fast the petal widens with its distance from the hub.
view Petal(slope: F64) {
  fn pointed(base: F64, shoulder: F64, tip: F64) -> Text {
    (narrow, wide, bend) = (base * slope, shoulder * slope, (shoulder + 2.0 * tip) / 3.0)
    "M {-narrow} {-base} L {-wide} {-shoulder} Q {-wide} {-bend} 0 {-tip} "
      + "Q {wide} {-bend} {wide} {-shoulder} L {narrow} {-base} Z"
  }

  <path class="deep" d={pointed(20.0, 74.0, 90.0)}/>
  <path class="bright" d={pointed(20.0, 42.0, 54.0)}/>
  <path class="bright" d="M 0 -54 L {-58.0 * slope} -73 L 0 -86 L {58.0 * slope} -73 Z"/>
  <circle class="bright" cy="-96" r={min(5.5, 60.0 * slope)}/>
}
