// Measures the page's loudness in each ear, with its echo, at any sample rate.
const stepMs = 5

// The options for `play`.
export function inStereo(rate, seconds = 56) {
  return { ears: 2, hasEcho: true, rate, seconds }
}

// From now on, only the "wrapper" sounds, whose noises are the looped ones, or only the "music".
export function hearOnly({ run }, part) {
  return run(({ timeAt }, part) => {
    window.cues = []
    const { start } = AudioBufferSourceNode.prototype
    AudioBufferSourceNode.prototype.start = function (seconds, offset) {
      if (this.loop !== (part === "wrapper")) this.disconnect()
      start.call(this, seconds, offset)
      if (!this.loop) cues.push({ from: timeAt(seconds), buffer: this.buffer })
    }
  }, part)
}

// The violin's notes since `hearOnly`. Each swells for 30 ms and fades for 200 ms.
export function notesHeard({ run }) {
  return run(() => {
    const notes = cues.map(({ from, buffer }) => {
      const bowed = buffer.getChannelData(0).subarray(40 * 48, -200 * 48)
      const level = Math.sqrt(bowed.reduce((sum, sample) => sum + sample * sample, 0) / bowed.length)
      const loudness = level < 0.055 ? "soft" : level < 0.13 ? "firm" : "strong"
      return { start: from + 30, end: from + buffer.length / 48 - 200, loudness }
    })

    // The last cue is the applause.
    return notes.sort((a, b) => a.start - b.start).slice(0, -1)
  })
}

// For each ear, the mean square of each step of the first recital.
async function renderPowers({ clocks: [{ origin }] }, stepMs) {
  const sound = await recorder.startRendering()
  const indexAt = (step) => Math.round(((origin + step * stepMs) * sound.sampleRate) / 1000)
  return [0, 1].map((ear) => {
    const samples = sound.getChannelData(ear)
    return Array.from({ length: (sound.duration * 1000 - origin) / stepMs }, (_, step) => {
      const part = samples.subarray(indexAt(step), indexAt(step + 1))
      return part.reduce((sum, sample) => sum + sample * sample, 0) / part.length
    })
  })
}

// Ends the recording. Each ear is a function that gives the root of the mean square between two
// times, which have to be whole steps.
export async function earsOf({ run }) {
  return (await run(renderPowers, stepMs)).map((powers) => (from, to) => {
    const steps = powers.slice(from / stepMs, to / stepMs)
    return Math.sqrt(steps.reduce((sum, power) => sum + power) / steps.length)
  })
}
