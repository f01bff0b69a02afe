// The marks on the glass that show where noises have fallen, and where the next would fall. Each
// is as broad as the pane that it needs.
import ../evening
import ../rules/listening { Noise, NoiseKind, noticed_at }
import ../rules/unwrapping { crackle_ms, creak_ms, find_edge_ms }
import ./glass { breadth, pixels_per_ms, y_at }

const zigzag_ms = 40

pub fn width_of(kind: NoiseKind) -> F64 { breadth(kind.cover) - 24.0 }

pub view NoiseMarks() {
  for index, noise in evening.noises key index {
    if y_at(noise.end) < 570.0 { <Scratch noise={noise}/> }
  }
  if evening.hand.grip == :loose and evening.hand.step() is some(step) {
    if step != :twist {
      <Aim kind={:rustle} start={evening.reach} length={find_edge_ms}/>
    } else if evening.reach >= evening.hand.next_twist_at {
      <Aim kind={:crackle} start={evening.reach} length={crackle_ms}/>
    }
  }
  if evening.hand.wrapper.is_stiff and not evening.is_eaten {
    <Aim kind={:creak} start={evening.reach + evening.hand.beat} length={creak_ms}/>
  }
}

view Aim(kind: NoiseKind, start: Int, length: Int) {
  live height = F64(length) * pixels_per_ms

  <g class="aim {kind.name}" transform="translate(0 {y_at(start + length)})">
    <rect
      x={-width_of(kind) / 2.0}
      width={width_of(kind)}
      height={@height}
      rx={if kind == :creak { 40 } else { 4 }}
    />
    <text y={@height / 2.0 + 4.5}>
      match kind {
        :crackle => "tap"
        :rustle => "hold"
        :creak => "creak"
      }
    </text>
  </g>
}

view Scratch(noise: Noise) {
  live strokes = (noise.end - noise.start).ceil_div(zigzag_ms)

  fn zigzag() -> Text {
    half = width_of(noise.kind) / 2.0
    corners = List.filled_by(@strokes + 1, i => {
      rise = F64(min(i * zigzag_ms, noise.end - noise.start)) * pixels_per_ms
      "{if i % 2 == 0 { -half } else { half }},{-rise}"
    })

    corners.join(" ")
  }

  <polyline
    class="scratch"
    class.noticed={noticed_at(evening.piece.notes, noise) is not none}
    transform="translate(0 {y_at(noise.start)})"
    points={zigzag()}
  />
}
