// Measures a recording, which has `samples`, and the times in milliseconds at which they `start`
// and `end`.
import assert from "node:assert/strict"

export const samplesPerMs = 48

export function part(sound, start, end) {
  assert(sound.start <= start && start < end && end <= sound.end, `${start} to ${end} wasn't recorded`)
  const [first, last] = [start, end].map((time) => (time - sound.start) * samplesPerMs)
  return { samples: sound.samples.subarray(first, last), start, end }
}

// What's left of a recording when the same times of another are taken from it.
export function difference(sound, other) {
  const { samples } = part(other, sound.start, sound.end)
  return { ...sound, samples: sound.samples.map((sample, index) => sample - samples[index]) }
}

// Where each stretch of sound starts and ends.
export function stretchesOf({ samples, start }) {
  const stretches = []
  samples.forEach((sample, index) => {
    if (sample === 0) return
    const time = start + Math.round(index / samplesPerMs)
    if (stretches.at(-1)?.[1] > time - 20) stretches.at(-1)[1] = time
    else stretches.push([time, time])
  })
  return stretches
}

// The root of the mean square.
export function levelOf({ samples }) {
  return Math.sqrt(samples.reduce((sum, sample) => sum + sample * sample, 0) / samples.length)
}

// The MIDI pitch whose frequency is strongest.
export function pitchOf({ samples }) {
  const strengths = Array.from({ length: 100 }, (_, pitch) => {
    const step = (2 * Math.PI * 440 * 2 ** ((pitch - 69) / 12)) / (samplesPerMs * 1000)
    let [along, across] = [0, 0]
    samples.forEach((sample, index) => {
      along += sample * Math.cos(step * index)
      across += sample * Math.sin(step * index)
    })
    return Math.hypot(along, across)
  })
  return strengths.indexOf(Math.max(...strengths))
}

// The frequency of a pure tone that changes as fast as this sound does, which tells noises apart.
export function brightnessOf({ samples }) {
  const changes = samples.subarray(1).map((sample, index) => sample - samples[index])
  const ratio = levelOf({ samples: changes }) / levelOf({ samples })
  return (Math.asin(ratio / 2) / Math.PI) * samplesPerMs * 1000
}

export function assertWithinATenth(measured, expected, what) {
  assert(Math.abs(measured / expected - 1) < 0.1, `${what} measures ${measured}, not ${expected}`)
}
