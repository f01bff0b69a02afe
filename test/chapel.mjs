#!/usr/bin/env node
// Checks the sound's way to the ear: the speaker's delay, and the echo that the rules leave out.
import assert from "node:assert/strict"
import { difference, levelOf, part } from "./support/measures.mjs"
import { play } from "./support/play.mjs"
import { recordingsOf } from "./support/recording.mjs"

async function loseTheSixthNote(page) {
  await page.click("1968")
  await page.begin()

  // The first note is played at 3000, and takes 110 ms to be heard.
  await page.playTo(3109)
  assert.deepEqual(await page.texts(".pane.lit"), [], "a pane lights before its note is heard")
  await page.playTo(3110)
  await page.run(async ({ find }) => void (await find(".pane.lit")))

  await page.hold([[7025, 7075], [26_825, 26_875]])
  await page.playToTheEnd()
  await page.verdict()
  return recordingsOf(page)
}

const [dry] = await play(loseTheSixthNote)
const [recital, humming] = await play(loseTheSixthNote, { hasEcho: true })

const violin = part(dry, 3000, 42_260)
const share = levelOf(difference(violin, recital)) / levelOf(violin)
assert(0 < share && share < 0.25, `the echo has ${share} of the violin's level`)
assert(levelOf(part(humming, 3720, 4960)) < 1e-6, "an echo fills the gap in the humming")
