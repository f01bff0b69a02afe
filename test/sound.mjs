#!/usr/bin/env node
// Records the first recital and its walk home, and checks what sounds and when.
import assert from "node:assert/strict"
import { largo } from "./support/largo.mjs"
import { assertWithinATenth, levelOf, part, pitchOf, stretchesOf } from "./support/measures.mjs"
import { play } from "./support/play.mjs"
import { recordingsOf } from "./support/recording.mjs"

async function firstEvening(page) {
  await page.click("Take your seat")
  await page.begin()

  // Two twists and a peel fall in the opening hush. Then the sixth note is covered both times.
  await page.hold([[425, 475], [1025, 1075], [1625, 2425], [7025, 7325], [26_825, 27_125]])
  await page.playToTheEnd()
  assert.deepEqual(await page.verdict(), [
    "Toffee still wrapped",
    "Heads turned 3 times",
    "She hums 21 of 22 notes",
  ])
  return recordingsOf(page)
}

const [recital, humming] = await play(firstEvening, { yearsBeen: [] })
assert.deepEqual(stretchesOf(recital), [
  // The wrapper sounds as soon after each key as it can.
  [425, 605],
  [1025, 1205],
  [1625, 2425],
  // The violin plays four lines of 15 beats, each of which swells for 30 ms and fades for 200 ms.
  [2970, 12_500],
  [12_890, 22_420],
  [22_810, 32_340],
  [32_730, 42_260],
  // The applause follows a hush of 1.2 s.
  [43_880, 46_480],
])

// She hums with a gap for the sixth note, and then the tune's own rest.
assert.deepEqual(stretchesOf(humming), [[0, 3720], [4960, 9300], [9920, 19_220]])

// A note is measured once the one before it has faded, and until the next begins to swell.
const bowing = "..O..O....o..O...oooo." + "oo...Ooooo.OO.O.O....O"
const levels = { ".": 0.03, o: 0.08, O: 0.18 }
const solo = [...largo(3000, 620), ...largo(22_840, 620)]
for (const [index, { pitch, start, end }] of solo.entries()) {
  const what = `the violin at ${start}`
  assert.equal(pitchOf(part(recital, start + 180, start + 280)), pitch, what)
  assertWithinATenth(levelOf(part(recital, start + 200, end - 30)), levels[bowing[index]], what)
}

// Gran hums an octave below the violin.
for (const { pitch, start } of largo(0, 620).toSpliced(5, 1)) {
  assert.equal(pitchOf(part(humming, start + 100, start + 300)), pitch - 12, `Gran at ${start}`)
}
