#!/usr/bin/env node
// Records the last recital, which has all three noises and your own humming.
import assert from "node:assert/strict"
import { largo } from "./support/largo.mjs"
import {
  assertWithinATenth, brightnessOf, levelOf, part, pitchOf, stretchesOf,
} from "./support/measures.mjs"
import { record } from "./support/recording.mjs"

const { seen, samples } = await record(
  async ({ click, hold, playTo, verdict }) => {
    await click("Take your seat")
    await click("Begin")

    // Two twists, a peel and their creaks all fall in the opening hush, and none overlap.
    for (const [from, to] of [[0.6, 0.65], [1.1, 1.15], [2.1, 2.6]]) await hold(from, to)
    await playTo(54.4)
    return verdict()
  },
  { yearsBeen: [1968, 1972, 1977, 1985, 1996, 2005] },
)

assert.deepEqual(seen, ["Toffee still wrapped", "Heads turned 6 times", "You hum 22 of 22 notes"])

// The brightnesses are as measured. No two are within a tenth of each other.
const crackle = { level: 0.11, hertz: 5700 }
const rustle = { level: 0.05, hertz: 7000 }
const creak = { level: 0.05, hertz: 2200 }
const noises = [
  [625, 805, crackle],
  [1125, 1305, crackle],
  [1375, 1535, creak],
  [1875, 2035, creak],
  [2125, 2625, rustle],
  [3325, 3485, creak],
]
assert.deepEqual(stretchesOf(part(samples, 0, 3570)), noises.map(([start, end]) => [start, end]))
for (const [start, end, { level, hertz }] of noises) {
  const sound = part(samples, start, end)
  assertWithinATenth(levelOf(sound), level, `the level at ${start}`)
  assertWithinATenth(brightnessOf(sound), hertz, `the brightness at ${start}`)
}

// You hum a fourth below Gran.
for (const { pitch, start } of largo(55_000, 700)) {
  assert.equal(pitchOf(part(samples, start + 100, start + 300)), pitch - 17, `you at ${start}`)
}
