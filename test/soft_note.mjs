#!/usr/bin/env node
// A rustle that has no cover is louder than the soft note over it, whatever the device's rate.
import assert from "node:assert/strict"
import { earsOf, hearOnly, inStereo } from "./support/ears.mjs"
import { play } from "./support/play.mjs"

const rustle = [37_950, 38_100]

async function hearTheMusic(page) {
  await hearOnly(page, "music")
  await page.click("1968")
  await page.begin()
  return earsOf(page)
}

async function hearTheRustle(page) {
  await hearOnly(page, "wrapper")
  await page.click("1968")
  await page.begin()
  await page.hold([[4500, 4550], [7000, 7050], rustle])
  await page.playToTheEnd()
  await page.click("Look back")
  assert.deepEqual(await page.texts(".slips li"), ["A rustle had no cover round 2, 37.95 s"])
  return earsOf(page)
}

for (const rate of [16_000, 24_000, 44_100, 48_000, 96_000]) {
  const music = await play(hearTheMusic, inStereo(rate, 39))
  const wrapper = await play(hearTheRustle, inStereo(rate, 39))
  for (const ear of [0, 1]) {
    const [note, noise] = [music[ear](...rustle), wrapper[ear](...rustle)]
    assert(0 < note && note < noise, `at ${rate} Hz, the music is ${note} and the rustle ${noise}`)
  }
}
