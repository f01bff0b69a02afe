// What a script can do to the page. This runs inside the page, and play.mjs passes the calls on.
//
// Times are in milliseconds, on the clock of the recital or the humming that began last. Only this
// file knows how that relates to the recorder's clock, which is in seconds and never starts again.
export function addControls() {
  // The speaker takes this long to start, and a move sounds this long after it's made.
  const [leadIn, delay] = [600, 25]

  // A recording is cut into pieces wherever its clock is set. For each, this has the recorder's
  // time at the cut and at the clock's 0.
  const clocks = []
  const recorderTime = () => Math.round(1000 * (window.recorder?.currentTime ?? 0))
  const setClock = (time) => clocks.push({ cut: recorderTime(), origin: recorderTime() - time })
  const timeAt = (seconds) => Math.round(1000 * seconds) - clocks.at(-1)?.origin

  // Only the wrapper's noises are looped.
  let noises = []
  const { start, stop } = AudioBufferSourceNode.prototype
  AudioBufferSourceNode.prototype.start = function (seconds, offset) {
    if (this.loop) noises.push((this.noise = [timeAt(seconds)]))
    start.call(this, seconds, offset)
  }
  AudioBufferSourceNode.prototype.stop = function (seconds) {
    if (this.noise) this.noise[1] = timeAt(seconds)
    stop.call(this, seconds)
  }

  const frame = () => new Promise(requestAnimationFrame)

  // Lets the page hear of a change to the sound, and draw what follows from it.
  const settle = async () => {
    for (let turn = 0; turn < 3; turn++) await new Promise(setTimeout).then(frame)
  }
  const find = async (selector, text = "") => {
    for (const deadline = Date.now() + 60_000; Date.now() < deadline; await frame()) {
      const matches = [...document.querySelectorAll(selector)]
      const found = matches.find((it) => (it.ariaLabel ?? it.textContent).includes(text))
      if (found) return found
    }
    throw new Error(`the page never showed ${selector} ${text}`)
  }
  const click = async (...labels) => {
    for (const label of labels) {
      const button = await find("button", label)
      button.click()
      await frame()
    }
  }
  const playTo = async (time) => {
    if (recorder.state !== "running") throw new Error(`the sound is paused before ${time} ms`)
    recorder.currentTime = (clocks.at(-1).origin + time) / 1000

    // The page reads the clock in one frame, and has drawn it by the next.
    await frame()
    await frame()
  }

  const calls = {
    click,
    settle,
    playTo,

    // Clicks a button that starts an evening or a retake.
    async begin(label = "Begin", musicStart = 0) {
      noises = []
      setClock(musicStart - leadIn)
      await click(label)
    },

    // Plays until a move would sound at this time.
    aimAt: (time) => playTo(time - delay),

    // Every recital and its applause are over within a minute, and then the humming begins.
    async playToTheEnd() {
      await playTo(60_000)
      setClock(-leadIn)
    },

    // Unlike the browser's own input, this takes no time to arrive, so it counts however soon after
    // the music's start it's made.
    async scriptedSpace(isDown) {
      const event = new KeyboardEvent(isDown ? "keydown" : "keyup", { key: " ", bubbles: true })
      document.querySelector("main").dispatchEvent(event)
      await frame()
    },

    // These two are the browser's doing. It may let its clock slip on before the page can stop it
    // again, which the recital's clock doesn't follow.
    async stopSound(state = "interrupted") {
      recorder.stopSound(state)
      await settle()
    },
    async giveSoundBack(slip = 0) {
      if (slip > 0) setClock(timeAt(recorder.currentTime) - slip)
      recorder.giveSoundBack()
      recorder.currentTime += slip / 1000
      await settle()
    },

    // Where each noise since `begin` was told to start and to end.
    noises: () => noises,
    texts: (selector) => [...document.querySelectorAll(selector)].map((it) => it.textContent),
    verdict: async () => (await find(".verdict ul")).innerText.split("\n"),
    async middleOf(selector, text) {
      const { x, y, width, height } = (await find(selector, text)).getBoundingClientRect()
      return { x: x + width / 2, y: y + height / 2 }
    },

    // Chooses the first or the last move, when looking back.
    async chooseMove(which) {
      const move = await find(`.moves label:${which}-of-type`)
      move.click()
      await settle()
    },
  }
  window.controls = { ...calls, find, clocks, timeAt }
  return Object.keys(calls)
}
