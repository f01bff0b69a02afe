// The east window, down which the music comes. A note sounds as its pane crosses the line.
import ../clock
import ../evening
import ../hand
import ../rules/listening { is_clean, is_last_chance }
import ../rules/music { Loudness, Note }
import ./stage { hue_of, lancet }

pub const line_y = 470.0
pub const pixels_per_ms = 0.125
pub const half_width = 168
pub const outline = lancet(half_width, 26, 560)

// Whatever has come down this far has passed behind the sill.
pub const out_of_sight_y = 570.0

// A pane is one light across for a soft note, three for a firm one and five for a strong one.
const light_width = 60.0

pub fn breadth(loudness: Loudness) -> F64 { light_width * F64(2 * loudness.level - 1) }

pub fn y_at(time: Int) -> F64 { line_y - F64(time - clock.now) * pixels_per_ms }

pub view EastWindow(children: view()) {
  live showing =
    evening.piece.notes.filter(note => y_at(note.start) > 0.0 and y_at(note.end) < out_of_sight_y)

  <defs>
    <clipPath id="east-window"><path d={outline}/></clipPath>
  </defs>
  <g clip-path="url(#east-window)">
    for note in @showing {
      <g transform="translate(0 {y_at(note.end)})">
        <Pane
          note={note}
          is_lit={note.is_bowed_at(clock.now)}
          is_clear={not is_clean(note, hand.drawn_noises)}
          is_precious={is_last_chance(note, evening.piece.notes, hand.drawn_noises)}
        />
      </g>
    }
    <rect class="past" x="-170" y={line_y} width="340" height="100"/>
    <path class="line" d="M -170 {line_y} H 170"/>
    children()
  </g>
}

// `pace` is how tall a millisecond is.
pub view Pane(
  note: Note,
  pace: F64 = pixels_per_ms,
  is_lit: Bool = false,
  is_clear: Bool = false,
  is_precious: Bool = false,
) {
  live height = F64(note.end - note.start) * pace
  live width = breadth(note.loudness)

  <g class="pane" class.lit={is_lit} class.clear={is_clear} style.--hue={hue_of(note.pitch)}>
    for column in 1 - note.loudness.level..note.loudness.level {
      <Light column={column} height={@height}/>
    }
    <rect class="lead" x={-@width / 2.0} width={@width} height={@height} rx="3"/>
    if is_precious {
      <g transform="translate(0 {@height / 2.0})"><Heart/></g>
    }
  </g>
}

// One upright strip of a pane. Strips of lozenges alternate with strips of leaves.
view Light(column: Int, height: F64) {
  live rows = max(1, (height / 62.0).round().to_int_clamped())
  live half = height / F64(2 * @rows)
  live side = light_width / 2.0
  live lozenge = "l {@side} {@half} l {-@side} {@half} l {-@side} {-@half} z"
  live leaf = "q {@side * 1.4} {@half} 0 {2.0 * @half} q {-@side * 1.4} {-@half} 0 {-2.0 * @half} z"
  live quarters = "h {@side} v {@half} h {-light_width} v {@half} h {@side} z"

  fn in_each_row(shape: Str) -> Text { "M 0 0 " + "{shape} m 0 {2.0 * @half} ".repeat(@rows) }

  <g class="light-{column.abs()}" transform="translate({F64(column) * light_width} 0)">
    <rect class="ground" x={-@side} width={light_width} height={height}/>
    <path class="motif" d={in_each_row(if column % 2 == 0 { @lozenge } else { @leaf })}/>
    <path class="facet" d={in_each_row(@quarters)}/>
  </g>
}

pub view Heart() {
  <path class="heart" d="M 0 13 C -24 -2 -10 -21 0 -8 C 10 -21 24 -2 0 13 Z"/>
}
