#!/usr/bin/env node
// Checks the sound's way to the ear: the speaker's delay, and the echo that the rules leave out.
import assert from "node:assert/strict"
import { levelOf, part } from "./support/measures.mjs"
import { record } from "./support/recording.mjs"

async function loseTheSixthNote({ click, find, hold, playTo, verdict }) {
  await click("Take your seat")
  await click("Begin")

  // The first note is played at 3.6 s, and takes 110 ms to be heard.
  await playTo(3.709)
  const isLitEarly = document.querySelector(".pane.lit") !== null
  await playTo(3.71)
  await find(".pane.lit")

  for (const from of [7.6, 27.4]) await hold(from, from + 0.05)
  await playTo(49.4)
  await verdict()
  return { isLitEarly }
}

const dry = await record(loseTheSixthNote)
const { seen, samples } = await record(loseTheSixthNote, { hasEcho: true })
assert(!seen.isLitEarly, "a pane lights before its note is heard")

const echo = samples.map((sample, index) => sample - dry.samples[index])
const share = levelOf(part(echo, 3600, 42_860)) / levelOf(part(dry.samples, 3600, 42_860))
assert(0 < share && share < 0.25, `the echo has ${share} of the violin's level`)
assert(levelOf(part(samples, 53_720, 54_960)) < 1e-6, "an echo fills the gap in the humming")
