// The marks on the glass that show where noises have fallen, and where the next would fall. Each
// is as broad as the pane that it needs.
import ../clock
import ../evening
import ../hand
import ../rules/listening { Noise, NoiseKind, noticed_at }
import ../rules/unwrapping { crackle_ms, creak_ms, find_edge_ms }
import ./glass { breadth, out_of_sight_y, pixels_per_ms, y_at }

const stroke_ms = 40

pub fn width_of(kind: NoiseKind) -> F64 { breadth(kind.cover) - 24.0 }

// The points of a line that goes from side to side, starting on the left. Its corners count from 0.
pub fn zigzag(half_width: F64, strokes: Int, y_of: fn(Int) -> F64) -> Text {
  corners = List.filled_by(strokes + 1, corner => {
    "{if corner % 2 == 0 { -half_width } else { half_width }},{y_of(corner)}"
  })

  corners.join(" ")
}

pub view NoiseMarks() {
  for index, noise in hand.drawn_noises key index {
    if y_at(noise.end) < out_of_sight_y { <Scratch noise={noise}/> }
  }
  if hand.drawn_toffee.grip == :loose and hand.drawn_toffee.step() is some(step) {
    if step != :twist {
      <AimingMark kind={:rustle} start={clock.reach} length={find_edge_ms}/>
    } else if clock.reach >= hand.drawn_toffee.next_twist_at {
      <AimingMark kind={:crackle} start={clock.reach} length={crackle_ms}/>
    }
  }
  if hand.drawn_toffee.wrapper.is_stiff and not hand.is_eaten {
    <AimingMark kind={:creak} start={clock.reach + hand.drawn_toffee.beat} length={creak_ms}/>
  }
}

view AimingMark(kind: NoiseKind, start: Int, length: Int) {
  live height = F64(length) * pixels_per_ms

  <g class="aim {kind.name}" transform="translate(0 {y_at(start + length)})">
    <rect
      x={-width_of(kind) / 2.0}
      width={width_of(kind)}
      height={@height}
      rx={if kind == :creak { 40 } else { 4 }}
    />
    <text y={@height / 2.0 + 4.5}>
      match kind {
        :crackle => "tap"
        :rustle => "hold"
        :creak => "creak"
      }
    </text>
  </g>
}

view Scratch(noise: Noise) {
  live length = noise.end - noise.start

  fn y_of(corner: Int) -> F64 { -(F64(min(corner * stroke_ms, @length)) * pixels_per_ms) }

  <polyline
    class="scratch"
    class.noticed={noticed_at(evening.piece.notes, noise) is not none}
    transform="translate(0 {y_at(noise.start)})"
    points={zigzag(width_of(noise.kind) / 2.0, @length.ceil_div(stroke_ms), corner => y_of(corner))}
  />
}
