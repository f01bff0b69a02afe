// Plays the built page by the browser's own input, so the page gets the events that a person's
// hands would cause. Times are in milliseconds, on the recital's clock.
import { withPage } from "./chromium.mjs"
import { controls, fillAlbum, recordInsteadOfPlaying } from "./recording.mjs"

const years = [1968, 1972, 1977, 1985, 1996, 2005, 2006]
const buttonBits = { left: 1, right: 2, middle: 4 }

// Only the wrapper's noises are looped.
function listNoises() {
  window.noises = []
  const { start, stop } = AudioBufferSourceNode.prototype
  AudioBufferSourceNode.prototype.start = function (seconds, offset) {
    if (this.loop) noises.push((this.noise = [seconds]))
    start.call(this, seconds, offset)
  }
  AudioBufferSourceNode.prototype.stop = function (seconds) {
    if (this.noise) this.noise[1] = seconds
    stop.call(this, seconds)
  }
}

function handsOn({ tell, run, reload }) {
  const inPage = (steps, ...values) =>
    run(`() => (${steps})((${controls})(), ...${JSON.stringify(values)})`)
  const click = (label) => inPage(({ click }, label) => click(label), label)
  const verdict = () => inPage(({ verdict }) => verdict())
  const texts = (selector) =>
    inPage((_, css) => [...document.querySelectorAll(css)].map((it) => it.textContent), selector)
  const middleOf = (selector, text = "") =>
    inPage(
      async ({ find }, ...target) => {
        const { x, y, width, height } = (await find(...target)).getBoundingClientRect()
        return { x: x + width / 2, y: y + height / 2 }
      },
      selector,
      text,
    )

  // Where the recital's time 0 falls on the stand-in's clock, in seconds.
  let origin = 0
  const begin = async (label, musicStart = 0) => {
    await run(() => noises.splice(0))
    origin = (await run(() => window.recorder?.currentTime ?? 0)) + 0.6 - musicStart / 1000
    await click(label)
  }

  // A move sounds 25 ms after it's made, so this stops that much short.
  const playTo = (time) =>
    inPage(({ playTo }, seconds) => playTo(seconds), origin + (time - 25) / 1000)
  const noises = async () =>
    (await run(() => noises)).map((noise) => noise.map((it) => Math.round((it - origin) * 1000)))

  let [pointer, buttons] = [{ x: 0, y: 0 }, 0]

  // `timestamp` is in seconds since 1970. An old one is a press that waited for a busy page.
  const mouse = (button, isDown, timestamp) => {
    buttons = isDown ? buttons | buttonBits[button] : buttons & ~buttonBits[button]
    const type = isDown ? "mousePressed" : "mouseReleased"
    const event = { type, ...pointer, button, buttons, clickCount: 1, timestamp }
    return tell("Input.dispatchMouseEvent", event)
  }
  const moveTo = (point) => {
    pointer = point
    const button = Object.keys(buttonBits).find((name) => buttons & buttonBits[name]) ?? "none"
    return tell("Input.dispatchMouseEvent", { type: "mouseMoved", ...pointer, button, buttons })
  }
  const finger = (isDown, timestamp) => {
    const [type, touchPoints] = isDown ? ["touchStart", [pointer]] : ["touchEnd", []]
    return tell("Input.dispatchTouchEvent", { type, touchPoints, timestamp })
  }
  const space = (isDown, timestamp) => {
    const type = isDown ? "keyDown" : "keyUp"
    const key = { key: " ", text: " ", code: "Space", windowsVirtualKeyCode: 32 }
    return tell("Input.dispatchKeyEvent", { type, ...key, timestamp })
  }
  const hold = async (from, to) => {
    for (const [time, isDown] of [[from, true], [to, false]]) {
      await playTo(time)
      await space(isDown)
    }
  }

  const page = { tell, reload, inPage, click, verdict, texts, middleOf }
  return { ...page, begin, playTo, noises, mouse, moveTo, finger, space, hold }
}

// Every year has a window. `playTo` needs the stand-in's clock, and not the real one.
export function play(steps, { hasRealClock = false } = {}) {
  const prepare = `() => {
    if (!${hasRealClock}) (${recordInsteadOfPlaying})(false);
    (${fillAlbum})([${years}]);
    (${listNoises})()
  }`
  return withPage(process.env.SITE, prepare, (page) => steps(handsOn(page)))
}
