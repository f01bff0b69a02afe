// The page tests have a fake speaker. This records what the real one plays.
import { inPage } from "./chromium.mjs"

// The page gets an audio context that records, and whose clock moves only when it's told to.
export function recordInsteadOfPlaying({ hasEcho = false, ears = 1, rate = 48_000, seconds = 80 }) {
  window.AudioContext = class extends OfflineAudioContext {
    currentTime = 0
    baseLatency = 0.01
    outputLatency = 0.1
    state = "suspended"
    stoppedAs = null
    waiting = []

    // A promise that holds up the page's requests, as a slow device would.
    delay = null
    constructor() {
      super(ears, seconds * rate, rate)
      window.recorder = this
    }
    async suspend() {
      if (this.delay) await this.delay
      this.become("suspended")
    }
    async resume() {
      if (this.delay) await this.delay
      if (this.stoppedAs === "interrupted") {
        this.become("interrupted")
        throw new DOMException("The sound is in use", "InvalidStateError")
      }
      if (this.stoppedAs) await new Promise((resolve) => this.waiting.push(resolve))
      else this.become("running")
    }
    become(state) {
      if (state === this.state) return
      this.state = state
      setTimeout(() => this.dispatchEvent(new Event("statechange")))
    }

    // These two are the browser's doing. It gives the sound back even to a page that has paused.
    stopSound(state) {
      this.stoppedAs = state
      this.become(state)
    }
    giveSoundBack() {
      this.stoppedAs = null
      this.become("running")
      for (const resolve of this.waiting.splice(0)) resolve()
    }
  }

  // Without its echo, the chapel's silences are exact.
  if (!hasEcho) ConvolverNode.prototype.connect = () => {}
}

export function fillAlbum(years) {
  const memory = { is_unwrapped: false, is_unnoticed: true, kept: [] }
  const by_year = years.map((year) => [year, memory])
  localStorage.setItem("toffee-album", JSON.stringify({ by_year }))
}

// What the steps can do. Times are in seconds, on the recorder's clock.
export function controls() {
  const frame = () => new Promise(requestAnimationFrame)
  const find = async (selector, text = "") => {
    for (const deadline = Date.now() + 60_000; Date.now() < deadline; await frame()) {
      const matches = [...document.querySelectorAll(selector)]
      const found = matches.find((it) => (it.ariaLabel ?? it.textContent).includes(text))
      if (found) return found
    }
    throw new Error(`the page never showed ${selector} ${text}`)
  }
  const click = async (label) => {
    const button = await find("button", label)
    button.click()
    await frame()
  }
  const key = async (type, key) => {
    const main = await find("main")
    main.dispatchEvent(new KeyboardEvent(type, { key, bubbles: true }))
    await frame()
  }

  // Lets the page hear of a change to the sound, and draw what follows from it.
  const settle = async () => {
    for (let turn = 0; turn < 3; turn++) await new Promise(setTimeout).then(frame)
  }
  const playTo = async (seconds) => {
    if (recorder.state !== "running") throw new Error(`the sound is paused before ${seconds} s`)
    recorder.currentTime = seconds

    // The page reads the clock in one frame, and has drawn it by the next.
    await frame()
    await frame()
  }
  const hold = async (from, to) => {
    await playTo(from)
    await key("keydown", " ")
    await playTo(to)
    await key("keyup", " ")
  }
  const verdict = async () => (await find(".verdict ul")).innerText.split("\n")
  return { find, click, key, settle, playTo, hold, verdict }
}

async function renderAsBase64() {
  const reader = new FileReader()
  reader.readAsDataURL(new Blob([(await recorder.startRendering()).getChannelData(0)]))
  await new Promise((resolve) => (reader.onload = resolve))
  return reader.result.split(",")[1]
}

// Runs `steps` inside the built page. Returns what they did as `seen`, and all that sounded.
export async function record(steps, { yearsBeen = [], hasEcho = false } = {}) {
  const [seen, sound] = await inPage(
    process.env.SITE,
    `() => [(${recordInsteadOfPlaying})({ hasEcho: ${hasEcho} }), (${fillAlbum})([${yearsBeen}])]`,
    `async () => [await (${steps})((${controls})()), await (${renderAsBase64})()]`,
  )
  return { seen, samples: new Float32Array(Uint8Array.from(Buffer.from(sound, "base64")).buffer) }
}
