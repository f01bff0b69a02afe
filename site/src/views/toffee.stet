// The toffee in your hand, and what it needs next.
import ../clock
import ../evening
import ../hand
import ../rules/unwrapping { Step }

live steps = hand.drawn_toffee.wrapper.steps

// How far along the step at this index is, from 0 to 1.
fn progress(index: Int) -> F64 {
  if index == hand.drawn_toffee.steps_done { return hand.drawn_toffee.peeled_share(clock.reach) }
  if index < hand.drawn_toffee.steps_done { 1.0 } else { 0.0 }
}

fn mean_progress(is_counted: fn(Step) -> Bool) -> F64 {
  var total = 0.0
  for index, step in @steps {
    if is_counted(step) { total += progress(index) }
  }

  total / F64(max(1, @steps.count(is_counted)))
}

pub view Toffee() {
  live untwisted = mean_progress(step => step == :twist)
  live edge = -36.0 + 56.0 * mean_progress(step => step != :twist)

  <g
    class="toffee {evening.recital.paper.name}"
    class.noisy={hand.drawn_noises.any(noise => noise.start <= clock.now < noise.end)}
    class.eaten={hand.is_eaten}
    class.yours={evening.recital.is_alone}
  >
    <rect class="sweet" x="-44" y="-28" width="88" height="56" rx="20"/>
    <path class="gloss" d="M -30 -10 Q -29 -18 -18 -18 H 10"/>
    <g class="wrapper">
      for side in [-1, 1] {
        <g transform="scale({side} 1)"><Fan looseness={@untwisted}/></g>
      }
      <clipPath id="unpeeled"><rect x="-60" y={@edge} width="120" height="80"/></clipPath>
      <g clip-path="url(#unpeeled)">
        <rect class="paper" x="-52" y="-33" width="104" height="66" rx="26"/>
        <path class="print" d="M -22 -31 v 62 M 0 -31 v 62 M 22 -31 v 62"/>
        <path class="gloss" d="M -38 -10 Q -36 -22 -22 -22 H 14"/>
      </g>
      if @edge > -34.0 {
        <path class="curl" d="M -52 {@edge} q 52 -9 104 0 q -52 26 -104 0 z"/>
      }
    </g>
  </g>
}

// One twisted end, whose neck widens as it comes undone.
view Fan(looseness: F64) {
  live neck = 4.0 + 17.0 * looseness

  <path
    class="paper"
    d="M 44 -20 L 62 {-@neck} L 100 -34 l -5 14 l 9 10 l -7 10 l 7 10 l -9 10 l 5 14 L 62 {@neck} L 44 20 Z"
  />
  <path class="crease" d="M 58 {-@neck} L 66 {@neck} M 68 -3 L 94 -19 M 68 3 L 94 19"/>
}

fn prompt() -> Text {
  toffee = hand.drawn_toffee
  if hand.is_replaying { return "Your earlier moves are playing themselves" }
  if hand.is_eaten {
    return if evening.recital.is_alone {
      "It tastes the same."
    } else {
      "She has it. Now just listen."
    }
  }

  is_step_over = match toffee.grip {
    :loose => false
    :twisting => toffee.wrapper.is_stiff or toffee.is_open() or clock.reach >= toffee.next_twist_at
    :peeling(rustle) => clock.reach >= rustle.end
  }

  if is_step_over {
    return if toffee.wrapper.is_stiff {
      "Let go when the ring is on a middling or broad pane"
    } else {
      "Let go"
    }
  }

  if toffee.step() == :twist {
    "Tap to twist, under the broadest panes"
  } else {
    "Hold to peel, under a middling or broad pane"
  }
}

pub view NextMove() {
  <div class="next-move">
    <p role="status">{prompt()}</p>
    <ol aria-label="The wrapper">
      for index, step in @steps key index {
        <li
          class.peel={step != :twist}
          class.current={index == hand.drawn_toffee.steps_done}
          style.--done="{(100.0 * progress(index)).round()}%"
        >
          if step == :twist { "tap" } else { "hold" }
        </li>
      }
    </ol>
  </div>
}
