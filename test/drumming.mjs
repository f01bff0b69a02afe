#!/usr/bin/env node
// Noises are judged one at a time, so no heap of them may be louder than the note that hides each.
import assert from "node:assert/strict"
import { levelOf, part, stretchesOf } from "./support/measures.mjs"
import { play } from "./support/play.mjs"
import { recordingsOf } from "./support/recording.mjs"

const firmNote = 0.08
const twists = [[25, 35], [475, 485]]

// Undoes the last toffee's two twists, and then taps at its peel, all in the opening hush.
async function recordTaps(taps) {
  const drum = async (page) => {
    await page.click("2006")
    await page.begin()
    await page.hold([...twists, ...taps])
    return recordingsOf(page)
  }
  const [recital] = await play(drum, { seconds: 4 })
  return part(recital, recital.start, 2970)
}

function tapsEvery(gap) {
  const starts = Array.from({ length: Math.floor(1400 / gap) }, (_, i) => 725 + gap * i)
  return starts.map((start) => [start, start + gap / 2])
}

const level = levelOf(part(await recordTaps(tapsEvery(100)), 1600, 2100))
assert(level < firmNote, `ten taps a second measure ${level}`)

// What the judge counts, with the noises that overlap joined up.
function judgedStretches(taps) {
  const crackles = twists.map(([from]) => [from, from + 180])
  const rustles = taps.map(([from]) => [from, from + 150])
  const creaks = [...twists, ...taps].map(([, to]) => [to + 700, to + 860])
  const stretches = []
  for (const [start, end] of [...crackles, ...rustles, ...creaks].sort((a, b) => a[0] - b[0])) {
    const last = stretches.at(-1)
    if (last?.[1] > start - 20) last[1] = Math.max(last[1], end)
    else stretches.push([start, end])
  }
  return stretches
}

// At any pace, the wrapper sounds for just as long as it's judged to, and a firm note is louder.
for (const gap of [30, 70, 130, 240]) {
  const taps = tapsEvery(gap)
  const hush = await recordTaps(taps)
  assert.deepEqual(stretchesOf(hush), judgedStretches(taps))
  for (let start = 700; start < 2870; start += 10) {
    const level = levelOf(part(hush, start, start + 100))
    assert(level < firmNote, `taps ${gap} ms apart measure ${level} at ${start}`)
  }
}
