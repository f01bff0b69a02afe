#!/usr/bin/env node
// Records the last recital, which has all three noises and your own humming.
import assert from "node:assert/strict"
import { largo } from "./support/largo.mjs"
import {
  assertWithinATenth, brightnessOf, levelOf, part, pitchOf, stretchesOf,
} from "./support/measures.mjs"
import { play } from "./support/play.mjs"
import { recordingsOf } from "./support/recording.mjs"

const [recital, humming] = await play(async (page) => {
  await page.click("2006")
  await page.begin()

  // Two twists, a peel and their creaks all fall in the opening hush, and none overlap.
  await page.hold([[25, 75], [525, 575], [1525, 2025]])
  await page.playToTheEnd()
  assert.deepEqual(await page.verdict(), [
    "Toffee still wrapped",
    "Heads turned 6 times",
    "You hum 22 of 22 notes",
  ])
  return recordingsOf(page)
})

// The brightnesses are as measured. No two are within a tenth of each other.
const crackle = { level: 0.11, hertz: 5700 }
const rustle = { level: 0.05, hertz: 7000 }
const creak = { level: 0.05, hertz: 2200 }
const noises = [
  [25, 205, crackle],
  [525, 705, crackle],
  [775, 935, creak],
  [1275, 1435, creak],
  [1525, 2025, rustle],
  [2725, 2885, creak],
]
const hush = part(recital, recital.start, 2970)
assert.deepEqual(stretchesOf(hush), noises.map(([start, end]) => [start, end]))
for (const [start, end, { level, hertz }] of noises) {
  const sound = part(hush, start, end)
  assertWithinATenth(levelOf(sound), level, `the level at ${start}`)
  assertWithinATenth(brightnessOf(sound), hertz, `the brightness at ${start}`)
}

// You hum a fourth below Gran.
for (const { pitch, start } of largo(0, 700)) {
  assert.equal(pitchOf(part(humming, start + 100, start + 300)), pitch - 17, `you at ${start}`)
}
