// Everyone else in the chapel.

const seats_a_side = 12

// The pews in front of you. `upset` is how many times heads have turned, or 0 if they aren't
// turned now. Each time, more people look.
pub view Congregation(upset: Int) {
  for row in 0..2 {
    <g transform="translate(0 {606 + 62 * row}) scale({0.8 + 0.25 * F64(row)})">
      for seat in -seats_a_side..seats_a_side {
        look = (seat * seat * 3 + seat * 5 + row * 11).floor_mod(17)
        <g transform="translate({seat * 98 + 49 + look - 8} {look % 4 * 4})">
          <Listener look={look} is_turned={upset > 0 and seat.abs() <= 2 * upset + 1}/>
        </g>
      }
      <rect class="pew" x="-2500" y="58" width="5000" height="200"/>
    </g>
  }
}

// `look` chooses a coat, a complexion and a hat.
view Listener(look: Int, is_turned: Bool) {
  <g
    class="listener"
    class.turned={is_turned}
    style.--hue={200 + look * 67 % 190}
    style.--shade={look % 5}
  >
    <path class="coat" d="M -42 70 Q -44 24 -12 20 H 12 Q 44 24 42 70 Z"/>
    <ellipse class="hair" rx="21" ry="25"/>
    <g class="face">
      <ellipse class="skin" cy="4" rx="17" ry="20"/>
      <path
        class="features"
        d="M -12 -4 l 8 3 M 12 -4 l -8 3 M -7 3 v 2 M 7 3 v 2 M -5 16 q 5 -4 10 0"
      />
    </g>
    match look % 4 {
      0 => <path class="hat" d="M -32 -10 Q 0 -22 32 -10 L 19 -19 Q 0 -48 -19 -19 Z"/>
      1 => <circle class="hair" cy="-27" r="10"/>
      2 => <path
        class="hat"
        d="M -19 -14 l 3 -17 h 30 l 5 17 z M 12 -28 q 4 -22 20 -24 q -2 18 -20 24"
      />
      else => {}
    }
  </g>
}

// `stroke` is where the bow is, from -1 to 1.
pub view Violinist(stroke: F64, is_playing: Bool) {
  <g class="violinist" transform="translate(-350 640) rotate({stroke * 1.6})">
    <path
      class="gown"
      d="M -58 0 Q -34 -90 -19 -140 L -27 -196 Q 0 -212 27 -196 L 17 -140 Q 36 -90 56 0 Z"
    />
    <path class="fold" d="M -8 -134 L -22 0 M 6 -134 L 20 0 M -19 -140 H 17"/>
    <path class="arm" d="M 0 -204 v -12 M 22 -194 L 58 -166 L 88 -208"/>
    <circle class="tresses" cx="-19" cy="-246" r="11"/>
    <ellipse class="cheek" cx="5" cy="-232" rx="17" ry="20" transform="rotate(16 5 -232)"/>
    <path class="tresses" d="M -12 -220 Q -22 -254 8 -255 Q 24 -253 24 -240 Q 0 -244 -12 -220 Z"/>
    <path class="features" d="M 8 -232 q 4 4 8 2"/>
    <g transform="translate(14 -207) rotate(-6)">
      <path
        class="violin"
        d="M 0 0 C 0 -17 20 -16 24 -8 H 32 C 36 -14 52 -13 52 0 C 52 13 36 14 32 8 H 24 C 20 16 0 17 0 0 Z"
      />
      <path class="fingerboard" d="M 28 0 H 86 a 3 3 0 1 0 0 -3 M 4 0 H 13"/>
    </g>
    hand_x = 10.0 + 15.0 * stroke
    hand_y = (if is_playing { -162.0 } else { -154.0 }) - 28.0 * stroke
    <path class="arm" d="M -24 -193 L {-40.0 + 7.0 * stroke} -155 L {hand_x} {hand_y}"/>
    <path class="bow" d="M {hand_x} {hand_y} l 58 -108"/>
  </g>
}
