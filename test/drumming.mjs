#!/usr/bin/env node
// Noises are judged one at a time, so no heap of them may be louder than the note that hides each.
import assert from "node:assert/strict"
import { levelOf, part } from "./support/measures.mjs"
import { record } from "./support/recording.mjs"

const firmNote = 0.08

// Undoes the last toffee's two twists, and then taps at its peel, all in the opening hush.
async function recordTaps(taps) {
  const holds = [[600, 610], [1050, 1060], ...taps]
  const { samples } = await record(
    `async ({ click, hold }) => {
      await click("Take your seat")
      await click("Begin")
      for (const [from, to] of ${JSON.stringify(holds)}) await hold(from / 1000, to / 1000)
    }`,
    { yearsBeen: [1968, 1972, 1977, 1985, 1996, 2005] },
  )
  return samples
}

const tenASecond = Array.from({ length: 14 }, (_, i) => [1300 + 100 * i, 1350 + 100 * i])
const level = levelOf(part(await recordTaps(tenASecond), 2200, 2700))
assert(level < firmNote, `ten taps a second measure ${level}`)
