// The page tests have a fake speaker. Here the real one plays, but into an audio context that
// records, and whose clock moves only when it's told to. This runs inside the page.
export function recordInsteadOfPlaying({ hasEcho = false, ears = 1, rate = 48_000, seconds = 85 }) {
  window.AudioContext = class extends OfflineAudioContext {
    currentTime = 0
    baseLatency = 0.01
    outputLatency = 0.1
    state = "suspended"
    stoppedAs = null
    waiting = []

    // A promise that holds up the page's requests, as a slow device would.
    delay = null
    constructor() {
      super(ears, seconds * rate, rate)
      window.recorder = this
    }
    async suspend() {
      if (this.delay) await this.delay
      this.become("suspended")
    }
    async resume() {
      if (this.delay) await this.delay
      if (this.stoppedAs === "interrupted") {
        this.become("interrupted")
        throw new DOMException("The sound is in use", "InvalidStateError")
      }
      if (this.stoppedAs) await new Promise((resolve) => this.waiting.push(resolve))
      else this.become("running")
    }
    become(state) {
      if (state === this.state) return
      this.state = state
      setTimeout(() => this.dispatchEvent(new Event("statechange")))
    }

    // These two are the browser's doing. It gives the sound back even to a page that has paused.
    stopSound(state) {
      this.stoppedAs = state
      this.become(state)
    }
    giveSoundBack() {
      this.stoppedAs = null
      this.become("running")
      for (const resolve of this.waiting.splice(0)) resolve()
    }
  }

  // Without its echo, the chapel's silences are exact.
  if (!hasEcho) ConvolverNode.prototype.connect = () => {}
}
