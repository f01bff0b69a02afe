#!/usr/bin/env node
// Records the first recital and its walk home, and checks what sounds and when.
import assert from "node:assert/strict"
import { largo } from "./support/largo.mjs"
import { assertWithinATenth, levelOf, part, pitchOf, stretchesOf } from "./support/measures.mjs"
import { record } from "./support/recording.mjs"

const { seen, samples } = await record(async ({ click, hold, playTo, verdict }) => {
  await click("Take your seat")
  await click("Begin")

  // Two twists and a peel fall in the opening hush. Then the sixth note is covered both times.
  for (const [from, to] of [[1, 1.05], [1.6, 1.65], [2.2, 3], [7.6, 7.9], [27.4, 27.7]]) {
    await hold(from, to)
  }
  await playTo(49.4)
  return verdict()
})

assert.deepEqual(seen, ["Toffee still wrapped", "Heads turned 3 times", "She hums 21 of 22 notes"])
assert.deepEqual(stretchesOf(samples), [
  // The wrapper sounds 25 ms after the key, which is the soonest that it can.
  [1025, 1205],
  [1625, 1805],
  [2225, 3025],
  // The violin plays four lines of 15 beats, each of which swells for 30 ms and fades for 200 ms.
  [3570, 13_100],
  [13_490, 23_020],
  [23_410, 32_940],
  [33_330, 42_860],
  // The applause follows a hush of 1.2 s.
  [44_480, 47_080],
  // She hums from 50 s, with a gap for the sixth note, and then the tune's own rest.
  [50_000, 53_720],
  [54_960, 59_300],
  [59_920, 69_220],
])

// A note is measured once the one before it has faded, and until the next begins to swell.
const bowing = "..O..O....o..O...oooo." + "oo...Ooooo.OO.O.O....O"
const levels = { ".": 0.03, o: 0.08, O: 0.18 }
const solo = [...largo(3600, 620), ...largo(23_440, 620)]
for (const [index, { pitch, start, end }] of solo.entries()) {
  const what = `the violin at ${start}`
  assert.equal(pitchOf(part(samples, start + 180, start + 280)), pitch, what)
  assertWithinATenth(levelOf(part(samples, start + 200, end - 30)), levels[bowing[index]], what)
}

// Gran hums an octave below the violin.
for (const { pitch, start } of largo(50_000, 620).toSpliced(5, 1)) {
  assert.equal(pitchOf(part(samples, start + 100, start + 300)), pitch - 12, `Gran at ${start}`)
}
