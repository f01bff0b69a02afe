#!/usr/bin/env node
// Noises are judged one at a time, so no heap of them may be louder than the note that hides each.
import assert from "node:assert/strict"
import { levelOf, part, stretchesOf } from "./support/measures.mjs"
import { record } from "./support/recording.mjs"

const firmNote = 0.08

// Undoes the last toffee's two twists, and then taps at its peel, all in the opening hush.
async function recordTaps(taps) {
  const holds = [[600, 610], [1050, 1060], ...taps]
  const { samples } = await record(
    `async ({ click, hold }) => {
      await click("Take your seat")
      await click("Begin")
      for (const [from, to] of ${JSON.stringify(holds)}) await hold(from / 1000, to / 1000)
    }`,
    { yearsBeen: [1968, 1972, 1977, 1985, 1996, 2005] },
  )
  return samples
}

function tapsEvery(gap) {
  const starts = Array.from({ length: Math.floor(1400 / gap) }, (_, i) => 1300 + gap * i)
  return starts.map((start) => [start, start + gap / 2])
}

const level = levelOf(part(await recordTaps(tapsEvery(100)), 2200, 2700))
assert(level < firmNote, `ten taps a second measure ${level}`)

// What the judge counts, with the noises that overlap joined up. Each sounds 25 ms after its key.
function judgedStretches(taps) {
  const crackles = [[625, 805], [1075, 1255]]
  const rustles = taps.map(([from]) => [from + 25, from + 175])
  const creaks = [610, 1060, ...taps.map(([, to]) => to)].map((to) => [to + 725, to + 885])
  const stretches = []
  for (const [start, end] of [...crackles, ...rustles, ...creaks].sort((a, b) => a[0] - b[0])) {
    const last = stretches.at(-1)
    if (last?.[1] > start - 20) last[1] = Math.max(last[1], end)
    else stretches.push([start, end])
  }
  return stretches
}

// At any pace, the wrapper sounds for just as long as it's judged to, and a firm note is louder.
for (const gap of [30, 70, 130, 240]) {
  const taps = tapsEvery(gap)
  const samples = await recordTaps(taps)
  assert.deepEqual(stretchesOf(part(samples, 0, 3570)), judgedStretches(taps))
  for (let start = 1300; start < 3470; start += 10) {
    const level = levelOf(part(samples, start, start + 100))
    assert(level < firmNote, `taps ${gap} ms apart measure ${level} at ${start}`)
  }
}
