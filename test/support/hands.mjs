// The browser's own input, so that the page gets the events that a person's hands would cause.
const buttonBits = { left: 1, right: 2, middle: 4 }

export function handsOn(tell) {
  let [pointer, buttons] = [{ x: 0, y: 0 }, 0]

  // `timestamp` is in seconds since 1970. An old one is a press that waited for a busy page.
  const mouse = (button, isDown, timestamp) => {
    buttons = isDown ? buttons | buttonBits[button] : buttons & ~buttonBits[button]
    const type = isDown ? "mousePressed" : "mouseReleased"
    const event = { type, ...pointer, button, buttons, clickCount: 1, timestamp }
    return tell("Input.dispatchMouseEvent", event)
  }
  const moveTo = (point) => {
    pointer = point
    const button = Object.keys(buttonBits).find((name) => buttons & buttonBits[name]) ?? "none"
    return tell("Input.dispatchMouseEvent", { type: "mouseMoved", ...pointer, button, buttons })
  }
  const finger = (isDown, timestamp) => {
    const [type, touchPoints] = isDown ? ["touchStart", [pointer]] : ["touchEnd", []]
    return tell("Input.dispatchTouchEvent", { type, touchPoints, timestamp })
  }
  const space = (isDown, timestamp) => {
    const type = isDown ? "keyDown" : "keyUp"
    const key = { key: " ", text: " ", code: "Space", windowsVirtualKeyCode: 32 }
    return tell("Input.dispatchKeyEvent", { type, ...key, timestamp })
  }
  return { mouse, moveTo, finger, space }
}
