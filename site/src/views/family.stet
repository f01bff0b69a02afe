// You and Gran.

// How tall you are at this age, where 1 is full grown.
pub fn growth(age: Int) -> F64 { min(1.0, 0.4 + F64(age) / 30.0) }

// How bent Gran is when you're this age, from 0 to 1.
pub fn stoop(age: Int) -> F64 { (F64(age - 16) / 28.0).clamp(0.0, 1.0) }

// Gran listens with her eyes shut, until a noise covers the note.
pub type Mood = listening | interrupted | chewing

pub view InThePew(age: Int, is_alone: Bool, mood: Mood, is_blushing: Bool) {
  <g transform="translate(-154 {722.0 + 90.0 * (1.0 - growth(age))}) scale({0.5 + growth(age) / 2.0})">
    <You age={age} is_blushing={is_blushing}/>
  </g>
  if is_alone {
    <g transform="translate(160 800)"><Handbag/></g>
  } else {
    <g transform="translate(152 {720.0 + 24.0 * stoop(age)}) scale(-1 1)"><Gran mood={mood}/></g>
  }
  <rect class="own-pew" x="-2000" y="802" width="4000" height="120"/>
}

type TimeOfLife = child | young | grown | graying

table time_of_life(age: Int) -> TimeOfLife {
  0..=12  => :child
  13..=29 => :young
  30..=39 => :grown
  else    => :graying
}

table haircut(time: TimeOfLife) -> Str {
  :child   => "M -24 24 Q -50 -6 -26 -32 L -30 -44 L -14 -39 Q 30 -50 35 -14 Q 10 -12 0 -20 Q -4 8 -24 24 Z"
  :young   => "M -38 32 Q -52 -42 0 -42 Q 32 -42 32 -18 Q 18 -20 10 -28 Q 4 -8 -6 -2 Q -6 32 -38 32 Z"
  :grown   => "M -27 20 Q -46 -26 -12 -39 Q 16 -47 29 -27 Q 16 -22 6 -25 L 2 4 H -5 Q -16 -8 -16 10 Z"
  :graying => "M -27 20 Q -44 -22 -16 -36 Q 2 -43 17 -33 Q 2 -31 -4 -24 L 0 2 H -6 Q -16 -8 -16 10 Z"
}

// Both of you are drawn from the shoulders up, facing right. Only your scarf never changes.
pub view You(age: Int, is_blushing: Bool = false) {
  live time = time_of_life(age)

  <g class="you {@time.name}">
    <path class="overcoat" d="M -58 110 Q -62 40 -16 32 H 10 Q 46 42 46 110 Z"/>
    if @time is :grown | :graying {
      <path class="lapel" d="M 2 48 L -2 68 L 8 68 L 6 76 L 34 104 Q 36 66 24 44 Z"/>
    }
    <Profile/>
    <path class="mop" d={haircut(@time)}/>
    <path class="scarf" d="M -26 28 Q 0 42 22 30 l 3 15 Q 0 56 -14 48 l -8 40 l -18 -4 z"/>
    <circle class="blush" class.hot={is_blushing} cx="10" cy="13" r="9"/>
    <circle class="eye" cx="19" cy="-2" r={if @time == :child { 3.0 } else { 2.4 }}/>
    <path class="line" d="M 19 22 h 7"/>
    if @time != :child { <path class="line" d="M 14 -13 q 6 -3 12 0"/> }
    if @time == :graying {
      <path class="temple" d="M -3 -18 L 0 2 H -6 Q -16 -8 -16 10 L -22 15 Q -30 -16 -3 -18 Z"/>
      <path class="wrinkles" d="M 8 -25 q 7 -2 13 0 M 8 -20 q 8 -2 16 0 M 22 11 q -8 5 -8 13"/>
      <path class="line" d="M 11 -8 h 19 v 9 q 0 4 -4 4 h -11 q -4 0 -4 -4 z M 11 -6 L -8 -3"/>
    }
  </g>
}

pub view Gran(mood: Mood = :listening) {
  <g class="gran {mood.name}">
    <path class="best-coat" d="M -62 110 Q -68 36 -18 30 H 10 Q 50 44 48 110 Z"/>
    <Profile/>
    <path
      class="curls"
      d="M 16 -28 h 0 M -2 -24 h 0 M -20 -20 h 0 M -30 -4 h 0 M -16 -4 h 0 M -26 14 h 0"
    />
    <path
      class="best-hat"
      d="M -50 -12 Q 0 -34 50 -26 L 30 -37 Q 18 -70 -14 -62 Q -40 -54 -38 -24 Z"
    />
    <circle class="flower" cx="12" cy="-40" r="8"/>
    <path class="pearls" d="M -18 35 Q 4 56 22 38"/>
    <circle class="blush" cx="11" cy="14" r={if mood == :chewing { 12 } else { 8 }}/>
    <path class="spectacles" d="M 9 -2 a 10 10 0 1 1 0 1 L -8 -5"/>
    if mood == :interrupted {
      <circle class="eye" cx="21" cy="-1" r="3"/>
      <path class="line" d="M 19 23 h 6"/>
    } else {
      <path class="line" d="M 14 -2 q 5 5 10 0 M 16 21 q 5 5 10 2"/>
    }
  </g>
}

view Profile() {
  <ellipse class="skin" rx="32" ry="36"/>
  <path class="skin" d="M 28 -4 Q 46 12 28 16 Z"/>
}

view Handbag() {
  <g class="handbag">
    <path class="handle" d="M -22 -50 C -22 -92 22 -92 22 -50"/>
    <path class="best-hat" d="M -42 0 Q -46 -30 -32 -52 H 32 Q 46 -30 42 0 Z"/>
    <path class="spectacles" d="M -32 -51 H 32 M -4 -57 l 8 6 M 4 -57 l -8 6"/>
    <circle class="flower" cx="-16" cy="-28" r="8"/>
  </g>
}
