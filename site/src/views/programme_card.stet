// The printed programme, which you read before the solo begins.
import widgets/dialog
import ../evening
import ../gestures { ignore_repeat }
import ../rules/music { Loudness, Note, Piece, Round }
import ../rules/programme { recitals }
import ../rules/unwrapping { Step, Wrapper }
import ../saving
import ./glass { Pane }
import ./stage { hue_of }

pub view ProgrammeCard() {
  live recital = evening.recital

  <dialog.AlertDialog
    class="printed light"
    aria-label="Tonight’s programme"
    on.close={evening.show_years()}
    on.keydown={ignore_repeat(event)}
  >
    <p class="occasion">"Winter recital, {@recital.year()} · you are {@recital.age}"</p>
    <h2>"{@recital.title} " <small>{@recital.composer}</small></h2>
    <p class="story">{@recital.story}</p>
    <Score piece={@recital.piece}/>
    <ToffeeChoice/>
    <p class="sweet"><b>"{@recital.toffee}: "</b>{describe(@recital.wrapper)}</p>
    <Legend is_stiff={@recital.wrapper.is_stiff}/>
    if @recital.advice is some(advice) { <p class="advice">{advice}</p> }
    if @recital.is_toffee_brought {
      <p class="for-fun">"This one is just for fun. The album is only for a year’s own toffee."</p>
    }
    <p class="controls">
      "Press anywhere, or use the space bar, as a pane crosses the gold line. Sound on."
    </p>
    if evening.is_soundless {
      <p role="alert" class="alert danger">
        "This browser can’t make sound, so the recital can’t begin."
      </p>
    }
    <div class="choices">
      <button on.click={evening.show_years()}>"All years"</button>
      <button on.click={evening.demonstrate()}>"Show me how"</button>
      <button class="primary" autofocus on.click={evening.begin()}>"Begin"</button>
    </div>
  </dialog.AlertDialog>
}

view ToffeeChoice() {
  // The chosen toffee stays on the list, even if another tab empties the album.
  live listed = List
    .filled_by(recitals.size, index => index)
    .filter(index => saving.offer_of(index) != :locked or index == evening.toffee_number)

  if @listed.size > 1 {
    <label class="bring">
      "Bring"
      <select value={evening.toffee_number} on.change={evening.bring_toffee_of(value)}>
        for index in @listed {
          <option value={index} disabled={saving.offer_of(index) == :wont_fit}>
            {name_option(index)}
          </option>
        }
      </select>
    </label>
  }
}

fn name_option(index: Int) -> Text {
  name = "{recitals[index].year()} · {recitals[index].toffee}"
  match saving.offer_of(index) {
    :own => "{name} (this year’s)"
    :wont_fit => "{name} (won’t fit this tune)"
    else => name
  }
}

fn describe(wrapper: Wrapper) -> Text { wrapper.steps.map(name_step).join(", ") + "." }

fn name_step(step: Step) -> Text {
  match step {
    :twist => "twist"
    :peel(ms) => "peel for {F64(ms) / 1000.0} s"
  }
}

// The whole solo at a glance. Each round has a row, so a note stands above its own repeats.
view Score(piece: Piece) {
  <svg
    class="score"
    viewBox="0 0 500 {26 * piece.rounds.size}"
    role="img"
    aria-label="The solo, round by round"
  >
    for row, round in piece.rounds {
      <g transform="translate(0 {26 * row + 13})">
        <text y="4">"{row + 1}."</text>
        for note in piece.notes.filter(it => round.start <= it.start < round.end) {
          depth = 9 * note.loudness.level - 5
          <rect
            x={across(round, note.start)}
            y={-F64(depth) / 2.0}
            width={across(round, note.end) - across(round, note.start)}
            height={depth}
            fill="hsl({hue_of(note.pitch)} 72% 50%)"
          />
        }
      </g>
    }
  </svg>
}

fn across(round: Round, time: Int) -> F64 {
  18.0 + 480.0 * F64(time - round.start) / F64(round.end - round.start)
}

table what_it_hides(loudness: Loudness, is_stiff: Bool) -> Str {
  :soft   | _     => "Hides nothing"
  :firm   | false => "Hold to peel"
  :firm   | true  => "Peel or creak"
  :strong | false => "Tap to twist, or peel"
  :strong | true  => "Twist, peel or creak"
}

view Legend(is_stiff: Bool) {
  <ul class="legend">
    for loudness in Loudness.all {
      <li>
        <svg viewBox="-155 -4 310 72" role="img" aria-label="A {loudness.name} note">
          <Pane note={Note { place: 0, pitch: 67, start: 0, end: 500, loudness }}/>
        </svg>
        {what_it_hides(loudness, is_stiff)}
      </li>
    }
  </ul>
}
