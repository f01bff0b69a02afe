// Follows each key, finger and mouse button from its press to its release.
import browser
import ./evening
import ./hand
import ./stamps

// If nothing has the focus, `on.keydown` gets a copy of the event, which has a later time stamp. So
// the space bar is caught before it gets that far.
pub fn listen_to_space_bar() {
  window.on_keydown(event => press_space_bar(event), capture: true)
  window.on_keyup(event => lift_space_bar(event), capture: true)
}

fn works_the_wrapper(event: KeyboardEvent) -> Bool {
  event.key == " " and evening.is_under_way and not evening.is_demonstration
}

fn press_space_bar(event: KeyboardEvent) {
  if not works_the_wrapper(event) { return }
  event.prevent_default()
  event.stop_propagation()
  if not event.repeat { hand.press(:space_bar, stamps.made_at_us(event)) }
}

fn lift_space_bar(event: KeyboardEvent) {
  if not works_the_wrapper(event) { return }

  // Some browsers would click the Pause button now, if it had the focus.
  event.prevent_default()
  hand.lift(:space_bar)
}

// Escape pauses a recital, or goes back to the walk home.
pub fn hear_key_down(event: KeyEvent) {
  ignore_repeat(event)
  if evening.scene == :looking_back and event.key == "Escape" { evening.walk_on() }
  if not evening.is_under_way or event.key != "Escape" { return }
  event.prevent_default()
  if not event.repeat { evening.pause() }
}

// A key that's still down mustn't press a button on the next screen, or close its dialog. A keydown
// never leaves a dialog, so each dialog has to call this too.
pub fn ignore_repeat(event: KeyEvent) {
  if event.repeat and event.key is " " | "Escape" { event.prevent_default() }
}

// The picture keeps a pointer that strays off it, for as long as its main button is down. With an
// `on.pointermove` in its markup, it would keep it until the last button was up.
pub fn listen_to_pointers(picture: SVGSVGElement) {
  picture.on_pointerdown(event => if event.button == 0 { press_pointer(picture, event) })
  picture.on_pointermove(event => follow_main_button(picture, event))
  picture.on_pointerup(event => lift_pointer(event))
  picture.on_pointercancel(event => lift_pointer(event))
  picture.on_contextmenu(event => event.prevent_default())

  // A finger that's lifted mustn't click a card that has come up under it.
  picture.on_touchstart(event => event.prevent_default(), passive: false)
}

fn press_pointer(picture: SVGSVGElement, event: browser.PointerEvent) {
  hand.press(:pointer(event.pointer_id), stamps.made_at_us(event))

  // This is refused if the pointer has already gone.
  picture.set_pointer_capture(event.pointer_id) catch _ {}
}

// While another button is down, a change to the main one comes as a move. `buttons` has a bit for
// each one that's down, and the lowest is the main one's.
fn follow_main_button(picture: SVGSVGElement, event: browser.PointerEvent) {
  if event.button != 0 or event.buttons <= 1 { return }
  if event.buttons % 2 == 1 {
    press_pointer(picture, event)
  } else {
    lift_pointer(event)
    picture.release_pointer_capture(event.pointer_id)
  }
}

fn lift_pointer(event: browser.PointerEvent) { hand.lift(:pointer(event.pointer_id)) }

// How many pixels outside a button a tap may end. A finger that's further off has slid away.
const fingertip = 16.0

// A browser sends no click while another finger is down, so Pause hears its own taps.
pub fn ends_a_tap(lift: PointerEvent) -> Bool {
  (lift.touch or lift.pen)
    and lift.button == 0
    and -fingertip <= lift.x <= lift.width + fingertip
    and -fingertip <= lift.y <= lift.height + fingertip
}
