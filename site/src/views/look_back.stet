// Looking back on an evening: its glass, and a card that says what went wrong.
import icons { Icon }
import extra/zoomable { Zoomable }
import ../evening
import ../hand
import ../rules/slips { Slip, slips }
import ./chapel { BareWall }
import ./lancets { LancetKey, Lancets }

pub view LookBackScene() {
  // This is an index into the evening's moves.
  var chosen: Int? = none
  live can_retake = not evening.is_demonstration and not hand.judged_toffee.moves.is_empty()

  <BareWall/>
  <div class="look-back">
    <header>
      <h2 tabindex="-1" autofocus>"Looking back, {evening.recital.year()}"</h2>
      // This is well away from the walk's buttons, so a double click can't throw the evening away.
      <button class="ghost" on.click={evening.walk_on()}>
        <Icon name={icons.arrow_left}/>"The walk home"
      </button>
    </header>
    <figure>
      <Zoomable label="The glass" fills={true}><Lancets chosen={@chosen}/></Zoomable>
      <LancetKey/>
    </figure>
    <section class="printed light" aria-label="What happened">
      <div class="pages">
        if not hand.judged_toffee.is_open() { <p class="left">{what_is_left()}</p> }
        <Slips chosen={edit @chosen}/>
        if @can_retake { <Moves chosen={edit @chosen}/> }
      </div>
      if @can_retake { <Retake chosen={@chosen}/> }
    </section>
  </div>
}

view Slips(edit chosen: Int?) {
  live found = slips(evening.piece, hand.judged_noises)

  <h3>
    if @found.is_empty() { "No slips" } else { {@found.size.with_noun("slip", "slips")} }
  </h3>
  <ol class="slips">
    for index, slip in @found key index {
      move = hand.judged_toffee.move_behind(slip.cause)
      <li>
        <button class="plain" aria-pressed={@chosen == move} on.click={@chosen = move}>
          <Entry what={describe(slip)} time={slip.time}/>
        </button>
      </li>
    }
  </ol>
}

view Moves(edit chosen: Int?) {
  <h3>"Your moves"</h3>
  <div class="moves" role="radiogroup" aria-label="Your moves">
    for index, move in hand.judged_toffee.moves key index {
      is_twist = hand.judged_noises[index * hand.judged_toffee.noises_per_move()].kind == :crackle
      <label>
        <input type="radio" name="move" checked={@chosen == index} on.change={@chosen = index}/>
        <Entry what="{index + 1}. {if is_twist { "Twist" } else { "Peel" }}" time={move.from}/>
      </label>
    }
  </div>
}

view Retake(chosen: Int?) {
  <footer>
    <p role="status">
      if chosen is some(index) {
        "Move {index + 1} and any after it will be dropped."
      } else {
        "Choose a slip or a move to play again."
      }
    </p>
    <button
      class="primary"
      disabled={chosen is none}
      on.click={if chosen is some(index) { evening.retake(index) }}
    >
      "Take it from here"
    </button>
  </footer>
}

view Entry(what: Str, time: Int) {
  <span class="entry">
    "{what} " <small>"round {evening.piece.round_at(time)}, {in_seconds(time)}"</small>
  </span>
}

fn describe(slip: Slip) -> Text {
  kind = hand.judged_noises[slip.cause].kind.name
  match slip.harm {
    :heads_turned(:no_cover) => "A {kind} had no cover"
    :heads_turned(:ran_over(ms)) => "A {kind} ran over by {ms} ms"
    :heads_turned(:early(ms)) => "A {kind} was early by {ms} ms"
    :note_lost(place) => "Note {place + 1} was lost"
  }
}

// It's exact, and has no more decimals than it needs, but at least one.
fn in_seconds(ms: Int) -> Text {
  decimals = if ms % 100 == 0 { 1 } else if ms % 10 == 0 { 2 } else { 3 }
  "{(F64(ms) / 1000.0).to_fixed(decimals)} s"
}

expect [0, 6000, 4250, 30_001].map(in_seconds) == ["0.0 s", "6.0 s", "4.25 s", "30.001 s"]

const numbers: List<Text> = ["no", "one", "two", "three", "four", "five", "six"]

fn what_is_left() -> Text {
  toffee = hand.judged_toffee
  (peeling, twists) = (toffee.peeling_left(), toffee.twists_left())
  var parts = List<Text>()
  if peeling > 0 { parts.push("{in_seconds(peeling)} of peeling") }
  if twists > 0 {
    count = numbers.get(twists) else "{twists}"
    parts.push(if twists == 1 { "{count} twist" } else { "{count} twists" })
  }

  is_whole = toffee.steps_done == 0 and toffee.peeled_share(evening.piece.end) == 0.0
  "{if is_whole { "The whole wrapper is left" } else { "Left to unwrap" }}: {parts.join(" and ")}."
}
