// The walk home, with the tune hummed and its window hanging in the sky.
import icons { Icon }
import ../clock
import ../evening
import ../rules/programme { recitals }
import ./rose { Rose }
import ./stage { Layer }
import ./street { Street, Walkers }

pub view WalkScene() {
  <div class="walk">
    <div class="picture"><WayHome/></div>
    <Verdict/>
  </div>
}

view WayHome() {
  live tune = evening.piece.tune
  live kept = evening.outcome.hummed.map(tone => tone.place)
  live lit = @tune.first_where(tone => tone.start <= clock.now < tone.end)?.place

  <Street window_y={225}>
    <Rose tune={@tune} kept={@kept} has_toffee={evening.outcome.is_unwrapped} lit={@lit}/>
  </Street>
  <Layer
    role="img"
    aria-label="The walk home, under a window with {evening.outcome.notes_lost.with_noun("clear pane", "clear panes")}"
  >
    <Walkers
      age={evening.recital.age}
      is_alone={evening.recital.is_alone}
      is_humming={@lit is some(place) and @kept.has(place)}
    />
  </Layer>
}

view Verdict() {
  live outcome = evening.outcome
  live hummer = if evening.recital.is_alone { "You hum" } else { "She hums" }

  <section class="verdict" aria-label="How it went">
    <h2 tabindex="-1" autofocus>
      "Walking home, {evening.recital.year()}"
      if evening.retakes > 0 { " · {evening.retakes.with_noun("retake", "retakes")}" }
    </h2>
    if evening.recital.is_toffee_brought {
      year = recitals[evening.toffee_number].year()
      <p class="brought">"With {year}’s {evening.recital.toffee.lower_ascii()}"</p>
    }
    <p class="remark">{remark()}</p>
    <ul>
      <Aim is_met={@outcome.is_unwrapped}>
        if @outcome.is_unwrapped { "Toffee unwrapped" } else { "Toffee still wrapped" }
      </Aim>
      <Aim is_met={@outcome.times_noticed == 0}>
        match @outcome.times_noticed {
          0 => "Nobody turned round"
          1 => "Heads turned once"
          2 => "Heads turned twice"
          else => "Heads turned {@outcome.times_noticed} times"
        }
      </Aim>
      <Aim is_met={@outcome.notes_lost == 0}>
        "{@hummer} {@outcome.hummed.size} of {evening.piece.tune.size} notes"
      </Aim>
    </ul>
    <Choices/>
  </section>
}

view Choices() {
  <div class="choices">
    <button on.click={evening.hum()}>"Hum it again"</button>
    <button on.click={evening.look_back()}>"Look back"</button>
    if evening.is_demonstration {
      <button class="primary" on.click={evening.show_programme()}>"My turn"</button>
    } else if evening.recital.is_alone {
      <button on.click={evening.begin()}>"Try again"</button>
      <button class="primary" on.click={evening.show_years()}>"Go home"</button>
    } else {
      <button on.click={evening.begin()}>"Try again"</button>
      <button on.click={evening.show_years()}>"All years"</button>
      <button class="primary" on.click={evening.take_seat(evening.number + 1)}>
        "The years pass"
      </button>
    }
  </div>
}

view Aim(is_met: Bool, children: view()) {
  <li class.met={is_met}>
    <Icon name={if is_met { icons.check } else { icons.x }}/>children()
  </li>
}

fn remark() -> Text {
  outcome = evening.outcome
  if evening.is_demonstration { return "That’s one way that it might have gone." }
  if outcome.is_perfect() { return evening.recital.parting }
  regret(evening.recital.is_alone, outcome.is_unwrapped, outcome.notes_lost > 0)
}

table regret(is_alone: Bool, is_unwrapped: Bool, has_gaps: Bool) -> Str {
  false | false | _     => "“Never mind,” she says. “It’ll keep.”"
  false | true  | true  => "“Now how did that bit go?” she says. “I can’t have been listening.”"
  false | true  | false => "“Mrs Pugh had a good look at us,” she says. “It’ll give her an interest.”"
  true  | false | _     => "You put it back in your pocket. It’ll keep."
  true  | true  | true  => "You stop at the gaps, and wait for her to ask how that bit went."
  true  | true  | false => "People turned round. She would have looked straight back at them."
}
