// The whole solo as a row of windows, one for each round. Time climbs them as it does the east
// window, so a note stands beside its own repeats.
import ../evening
import ../hand
import ../rules/listening { Noise, is_clean, noticed_at }
import ../rules/music { Note, Round }
import ./glass { Heart, Pane, breadth }
import ./marks { width_of, zigzag }
import ./stage { lancet }

const whole_width = 440
const sill_y = 474

live rounds = evening.piece.rounds
live bay = whole_width / @rounds.size
live half_width = min(66, @bay / 2 - 18)

// How much smaller each is than the east window.
live shrink = F64(@half_width) / F64(glass.half_width)

// There's room below the music for the opening hush, and above it for a noise that outlasts it.
live last_moment = max(evening.piece.end, hand.judged_noises.map(noise => noise.end).max() else 0)
live longest_round = @rounds.map(round => round.end - round.start).max() else 0

live pace = F64(sill_y - @half_width - 14)
  / F64(@rounds[0].start + @longest_round + @last_moment - evening.piece.end)

fn y_in(round: Round, time: Int) -> F64 {
  F64(sill_y - 4) - F64(time - round.start + @rounds[0].start) * @pace
}

// The gold line is drawn where the chosen move was pressed.
pub view Lancets(chosen: Int?) {
  live pressed_at = chosen.map(index => hand.judged_toffee.moves[index].from)

  <svg
    viewBox="0 0 {whole_width} 504"
    role="img"
    aria-label="The solo and its noises, round by round"
  >
    for index, round in @rounds {
      <g class="round" transform="translate({index * @bay + @bay / 2 + 9} 0)">
        <Lancet
          round={round}
          from={if index == 0 { 0 } else { round.start }}
          to={if index == @rounds.size - 1 { @last_moment } else { round.end }}
        >
          if @pressed_at is some(time) and evening.piece.round_at(time) == index + 1 {
            <path
              class="chosen"
              d="M {@half_width} {y_in(round, time)} H {-@half_width} l -7 -4 v 8 l 7 -4"
            />
          }
        </Lancet>
        <text class="name" y={sill_y + 24}>"Round {index + 1}"</text>
      </g>
    }
  </svg>
}

// It has whatever sounded between `from` and `to`, which may be only part of a noise. Its
// children go behind the lost notes, so that the numbers on their hearts can be read.
view Lancet(round: Round, from: Int, to: Int, children: view()) {
  live notes = evening.piece.notes.filter(note => from <= note.start < to)
  live lost =
    @notes.filter(note => not evening.outcome.hummed.any(tone => tone.place == note.place))

  <path class="opening" fill="url(#quarries)" d={lancet(@half_width, 6, sill_y)}/>
  <rect
    class="sill"
    x={-@half_width - 8}
    y={sill_y}
    width={2 * @half_width + 16}
    height="8"
    rx="2"
  />
  for time in from.ceil_div(5000) * 5000..to by 5000 {
    <text class="time" x={-@half_width - 5} y={y_in(round, time)}>"{time / 1000} s"</text>
  }
  for note in @notes {
    <g transform="translate(0 {y_in(round, note.end)}) scale({@shrink})">
      <Pane note={note} pace={@pace / @shrink} is_clear={not is_clean(note, hand.judged_noises)}/>
    </g>
  }
  for index, noise in hand.judged_noises key index {
    part = Noise { ..noise, start: max(from, noise.start), end: min(to, noise.end) }
    if part.start >= part.end { continue }
    <g transform="translate(0 {y_in(round, part.end)})">
      <Scar noise={part} is_noticed={noticed_at(evening.piece.notes, noise) is not none}/>
    </g>
  }
  children()
  for note in @lost {
    <g transform="translate(0 {y_in(round, note.end)})"><LostNote note={note}/></g>
  }
}

// A noise is too small here for the east window's scratch, so it's zigzagged more coarsely.
view Scar(noise: Noise, is_noticed: Bool) {
  live height = F64(noise.end - noise.start) * @pace
  live half = width_of(noise.kind) * @shrink / 2.0
  live strokes = (@height / 2.5).ceil().to_int_clamped()
  live corners = zigzag(@half, @strokes, corner => @height * F64(corner) / F64(@strokes))

  <g class="noise {noise.kind.name}" class.noticed={is_noticed}>
    <rect x={-@half} width={2.0 * @half} height={@height}/>
    <polyline points={@corners}/>
    if is_noticed {
      <g transform="translate({@half_width - 2} {@height / 2.0})"><Glare/></g>
    }
  </g>
}

view LostNote(note: Note) {
  live height = F64(note.end - note.start) * @pace
  live half = breadth(note.loudness) * @shrink / 2.0

  // Neighbors take opposite sides, so that both numbers can be read.
  live side = if note.place % 2 == 0 { 1.0 } else { -1.0 }

  <g class="lost">
    <rect x={-@half} width={2.0 * @half} height={@height} rx="1"/>
    <g transform="translate({@side * F64(@half_width) * 0.6} {@height / 2.0})">
      <LostHeart/>
      <text>{note.place + 1}</text>
    </g>
  </g>
}

view Glare() {
  <circle class="glare" r="7"/>
  <path class="exclamation" d="M 0 -3.8 V 0.6 M 0 3.8 v 0"/>
}

view LostHeart() {
  <g transform="scale(0.85)"><Heart/></g>
}

pub view LancetKey() {
  <p class="key">
    <span><svg viewBox="-12 -12 24 24" aria-hidden="true"><Glare/></svg>"Turned heads"</span>
    <span><svg viewBox="-12 -12 24 24" aria-hidden="true"><LostHeart/></svg>"A lost note"</span>
  </p>
}
