// The parts of the chapel that stand still.
import ./glass
import ./stage { Layer, lancet }

pub view Chapel() {
  <Layer aria-hidden="true">
    <Materials/>
    <rect fill="url(#masonry)" x="-2000" y="-600" width="4000" height="1500"/>
    <path class="recess" d={lancet(236, -50, 640)}/>
    <path class="molding" d={lancet(192, 0, 572)}/>
    <path class="opening" fill="url(#quarries)" d={glass.outline}/>
    <rect class="sill" x="-208" y="560" width="416" height="18" rx="3"/>
    <rect class="floor" x="-2000" y="630" width="4000" height="270"/>
    for side in [-1, 1] { <g transform="scale({side} 1)"><Bay/></g> }
    <rect fill="url(#gloom)" x="-2000" y="-600" width="4000" height="1500"/>
    for side in [-1, 1] { <g transform="translate({520 * side} 470)"><Candles/></g> }
  </Layer>
}

pub view BareWall() {
  <Layer class="bare" aria-hidden="true">
    <Materials/>
    <rect fill="url(#masonry)" opacity="0.55" x="-2000" y="-600" width="4000" height="1500"/>
    <rect fill="url(#gloom)" x="-2000" y="-600" width="4000" height="1500"/>
  </Layer>
}

view Materials() {
  <defs>
    <pattern id="masonry" width="220" height="104" patternUnits="userSpaceOnUse">
      <rect width="220" height="104" fill="#3a3047"/>
      <path d="M 0 0 h 110 v 52 h -110 z M 55 52 h 110 v 52 h -110 z" fill="#3e334a"/>
      <path
        class="mortar"
        d="M 0 1 H 220 M 0 52 H 220 M 1 0 V 52 M 110 0 V 52 M 55 52 v 52 M 165 52 v 52"
      />
    </pattern>
    <pattern id="quarries" width="42" height="66" patternUnits="userSpaceOnUse">
      <rect width="42" height="66" fill="#12162e"/>
      <path d="M 21 0 L 42 33 L 21 66 L 0 33 Z" fill="#161c39" stroke="#0a0c1c" stroke-width="1.5"/>
    </pattern>
    <radialGradient id="gloom" gradientUnits="userSpaceOnUse" cx="0" cy="440" r="950">
      <stop offset="0.2" stop-color="#0d0b18" stop-opacity="0"/>
      <stop offset="1" stop-color="#0d0b18" stop-opacity="0.88"/>
    </radialGradient>
    <radialGradient id="candlelight">
      <stop offset="0" stop-color="#ffc56b" stop-opacity="0.55"/>
      <stop offset="0.4" stop-color="#ff9f45" stop-opacity="0.16"/>
      <stop offset="1" stop-color="#ff9f45" stop-opacity="0"/>
    </radialGradient>
  </defs>
}

// A pillar, the rib that springs from it, and a plain window beyond.
view Bay() {
  <path class="rib" d="M 650 190 Q 640 -60 300 -260 M 650 190 Q 660 -60 1000 -260"/>
  <path class="molding" d="M 618 200 h 64 v 440 h -64 z M 640 200 v 440 M 660 200 v 440"/>
  <path class="sill" d="M 602 172 h 96 v 14 l -16 22 h -64 l -16 -22 z"/>
  <g transform="translate(880 0)">
    <path class="molding" d={lancet(78, 170, 540)}/>
    <path class="opening" fill="url(#quarries)" d={lancet(60, 192, 528)}/>
  </g>
}

view Candles() {
  <circle fill="url(#candlelight)" cy="-10" r="250"/>
  <path class="iron" d="M 0 30 V 190 M -36 48 Q -36 84 0 84 Q 36 84 36 48"/>
  for branch in [-1, 0, 1] {
    <g transform="translate({36 * branch} {18 * branch.abs()})">
      <rect class="wax" x="-5" y="-10" width="10" height="42" rx="2"/>
      <path class="iron" d="M -10 32 H 10"/>
      <path class="flame" d="M 0 -36 Q 11 -15 0 -12 Q -11 -15 0 -36 Z"/>
    </g>
  }
}
