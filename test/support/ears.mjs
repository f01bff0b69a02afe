// Records the built page in stereo, with its echo, at any sample rate. Times are in milliseconds,
// on the recital's clock.
import { withPage } from "./chromium.mjs"
import { controls, fillAlbum, recordInsteadOfPlaying } from "./recording.mjs"

const stepMs = 5

// Lets only the wrapper's noises sound, which are the looped ones, or only the music. It lists the
// violin's notes too, each of which swells for 30 ms and fades for 200 ms.
function soundOnly(part) {
  window.notes = []
  const { start } = AudioBufferSourceNode.prototype
  AudioBufferSourceNode.prototype.start = function (seconds, offset) {
    if (this.loop !== (part === "wrapper")) this.disconnect()
    start.call(this, seconds, offset)
    if (this.loop || recorder.currentTime > 0) return
    const bowed = this.buffer.getChannelData(0).subarray(40 * 48, -200 * 48)
    const level = Math.sqrt(bowed.reduce((sum, sample) => sum + sample * sample, 0) / bowed.length)
    const from = Math.round(seconds * 1000) - 600
    const loudness = level < 0.055 ? "soft" : level < 0.13 ? "firm" : "strong"
    notes.push({ start: from + 30, end: from + this.buffer.length / 48 - 200, loudness })
  }
}

// For each ear, the mean square of each step of the recital.
async function renderPowers(stepMs) {
  const sound = await recorder.startRendering()
  const indexAt = (step) => Math.round(((600 + step * stepMs) * sound.sampleRate) / 1000)
  return [0, 1].map((ear) => {
    const samples = sound.getChannelData(ear)
    return Array.from({ length: (sound.duration * 1000 - 600) / stepMs }, (_, step) => {
      const part = samples.subarray(indexAt(step), indexAt(step + 1))
      return part.reduce((sum, sample) => sum + sample * sample, 0) / part.length
    })
  })
}

// Begins a year's recital, and runs `steps` inside the page. Each ear is a function that gives the
// root of the mean square between two times, which have to be whole steps.
export async function listen({ year, rate, part, seconds = 56 }, steps = () => {}) {
  const prepare = `() => {
    (${recordInsteadOfPlaying})(true, 2, ${rate}, ${seconds});
    (${fillAlbum})([1968, 1972, 1977, 1985, 1996, 2005]);
    (${soundOnly})("${part}")
  }`
  const [seen, powers, notes] = await withPage(process.env.SITE, prepare, ({ run }) =>
    run(`async () => {
      const page = (${controls})()
      for (const label of ["${year}", "Begin"]) await page.click(label)

      // The music starts after 600 ms, and a move sounds 25 ms after it's made.
      const hold = (from, to) => page.hold((from + 575) / 1000, (to + 575) / 1000)
      return [await (${steps})({ ...page, hold }), await (${renderPowers})(${stepMs}), notes]
    }`),
  )
  const ears = powers.map((ear) => (from, to) => {
    const steps = ear.slice(from / stepMs, to / stepMs)
    return Math.sqrt(steps.reduce((sum, power) => sum + power) / steps.length)
  })

  // The last cue is the applause.
  return { seen, ears, notes: notes.sort((a, b) => a.start - b.start).slice(0, -1) }
}
