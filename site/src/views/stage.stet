// What all the pictures share.

// One layer of a scene. Every window shows x from -220 to 220 and y from 0 to 900, which is all
// that a phone has room for, and a wider one shows more at the sides.
pub view Layer(children: view(), ...svg) {
  <svg class="layer" viewBox="-220 0 440 900" preserveAspectRatio="xMidYMax meet" ...>
    children()
  </svg>
}

const hues = [190, 178, 352, 335, 138, 22, 26, 220, 250, 282, 305, 44]

// A note has the same color of glass wherever it's shown.
pub fn hue_of(pitch: Int) -> Int { hues[pitch % 12] }

// The outline of a pointed window, centered on x = 0.
pub fn lancet(half_width: Int, top: Int, bottom: Int) -> Text {
  spring = top + half_width * 6 / 5
  radius = half_width * 13 / 10
  "M {-half_width} {bottom} V {spring} A {radius} {radius} 0 0 1 0 {top} "
    + "A {radius} {radius} 0 0 1 {half_width} {spring} V {bottom} Z"
}
