// The road home, on a winter's night. The pavement is at y = 610.
import ./family { Gran, You, growth, stoop }
import ./stage { Layer }

// The children are a rose window, which hangs in the sky with its middle at `window_y`.
pub view Street(window_y: Int, children: view()) {
  <Layer aria-hidden="true">
    <linearGradient id="sky" gradientUnits="userSpaceOnUse" x2="0" y2="600">
      <stop offset="0" stop-color="#080a1e"/>
      <stop offset="0.6" stop-color="#1b2050"/>
      <stop offset="1" stop-color="#5a4577"/>
    </linearGradient>
    <radialGradient id="halo">
      <stop offset="0.45" stop-color="#ffd9a0" stop-opacity="0.28"/>
      <stop offset="1" stop-color="#ffd9a0" stop-opacity="0"/>
    </radialGradient>
    <rect fill="url(#sky)" x="-2000" y="-600" width="4000" height="1500"/>
    for star in 0..150 {
      <circle
        class="star"
        // The middle of the sky is left empty, for the title.
        cx={(300 + star * star * 37 % 911) * (star % 2 * 2 - 1)}
        cy={star * 197 % 431}
        r={0.7 + 0.4 * F64(star % 3)}
      />
    }
    <g transform="translate(0 {window_y}) scale(1.8)">
      <circle fill="url(#halo)" r="190"/>children()
    </g>
    <path class="hills" d="M -2000 480 Q -700 320 -60 512 H 60 Q 600 360 2000 460 V 620 H -2000 Z"/>
  </Layer>
  <Layer aria-hidden="true">
    <g class="terrace">
      for house in -14..18 {
        <g transform="translate({house * 130} 596)"><House look={house.floor_mod(4)}/></g>
      }
    </g>
    <rect class="pavement" x="-2000" y="594" width="4000" height="28"/>
    <rect class="road" x="-2000" y="622" width="4000" height="300"/>
  </Layer>
}

view House(look: Int) {
  live eaves = -64 - look % 2 * 14

  <path class="house" d="M 0 0 V {@eaves} l 14 -26 h 8 v -16 h 14 v 16 h 80 l 15 26 V 0 Z"/>
  <path class="snow" d="M 14 {@eaves - 26} h 8 v 6 h -11.2 z m 22 0 h 80 l 3.4 6 H 36 z"/>
  for pane in 0..3 {
    <rect
      class="pane"
      class.warm={pane == look}
      x={20 + 37 * pane}
      y={@eaves + 16}
      width="15"
      height="21"
    />
  }
}

pub view Walkers(age: Int, is_alone: Bool, is_humming: Bool) {
  <g transform="translate({if is_alone { 0 } else { -26 }} 612) scale({0.6 * growth(age)})">
    <Walking><You age={age}/></Walking>
  </g>
  if not is_alone {
    <g transform="translate(28 612) scale({0.58 - 0.07 * stoop(age)}) skewX({-6.0 * stoop(age)})">
      <Walking><Gran/></Walking>
      if stoop(age) > 0.5 { <path class="stick" d="M 40 -104 q 12 -22 24 0 L 72 0"/> }
    </g>
  }
  <g
    class="hum"
    class.sounding={is_humming}
    transform="translate({if is_alone { 42 } else { 78 }} 500)"
  >
    <path d="M 0 0 a 6 5 0 1 0 6 -5 V -24 l 12 6 v -5 l -14 -8 V -5"/>
  </g>
}

view Walking(children: view()) {
  <path class="leg" d="M -14 -70 V -4 h 14"/>
  <path class="leg other" d="M -4 -70 V -4 h 14"/>
  <g transform="translate(0 -166)">children()</g>
}
