// A key that's still down mustn't press a button on the next screen, or close its dialog. A keydown
// never leaves a dialog, so each dialog has to call this too.
pub fn ignore_repeat(event: KeyEvent) {
  if event.repeat and event.key is " " | "Escape" { event.prevent_default() }
}
