#!/usr/bin/env node
// Checks that the real speaker pauses, carries on, starts again and falls silent.
import assert from "node:assert/strict"
import { levelOf, part, stretchesOf } from "./support/measures.mjs"
import { record } from "./support/recording.mjs"

const { seen, samples } = await record(
  async ({ click, hold, key, playTo }) => {
    const states = []
    const choose = async (...labels) => {
      for (const label of labels) {
        await click(label)
        states.push(`${label}: ${recorder.state}`)
      }
    }

    // This toffee begins with a peel, which the pause interrupts.
    await click("1977")
    await choose("Begin")
    await playTo(1)
    await key("keydown", " ")
    await playTo(2)
    await choose("Pause", "Carry on")
    await playTo(5)
    await choose("Pause", "Start again")
    await playTo(10)
    await choose("Pause")

    // This one is stiff, and is left while its creak is still to come.
    for (const label of ["Programme", "All years", "1985"]) await click(label)
    await choose("Begin")
    await hold(11, 11.3)
    await choose("Pause")
    await click("Programme")
    return states
  },
  { yearsBeen: [1968, 1972, 1977] },
)

assert.deepEqual(seen, [
  "Begin: running",
  "Pause: suspended",
  "Carry on: running",
  "Pause: suspended",
  "Start again: running",
  "Pause: suspended",
  "Begin: running",
  "Pause: suspended",
])
assert.deepEqual(stretchesOf(part(samples, 0, 12_000)), [
  // The rustle doesn't come back after the pause.
  [1025, 2025],
  // A solo that's left stops within 100 ms, and the next has its whole opening hush.
  [3570, 5100],
  [8570, 10_100],
  [11_025, 11_205],
])

// The creak is faded out and not stopped, so a trace of it may be left.
assert(levelOf(part(samples, 12_000, 80_000)) < 1e-6, "something sounds after the recital is left")

// A demonstration's noises are all sent ahead, and mustn't outlive it.
const takenOver = await record(async ({ click, playTo }) => {
  for (const label of ["Take your seat", "Show me how"]) await click(label)
  await playTo(1)
  for (const label of ["My turn", "Pause", "Programme"]) await click(label)
})
assert(levelOf(takenOver.samples) < 1e-6, "a demonstration goes on sounding after it's left")
