#!/usr/bin/env node
// Drums twenty times a second through the last recital, looks back, and retakes the final tap.
import assert from "node:assert/strict"
import { play } from "./support/play.mjs"

// Each call acts at once and then waits for a frame, so nothing is drawn until the last tap.
function drum({ aimAt, scriptedSpace }, times) {
  const tap = (time) => [aimAt(time), scriptedSpace(true), aimAt(time + 20), scriptedSpace(false)]
  return Promise.all(times.flatMap(tap))
}

await play(async (page) => {
  const lookBack = async () => {
    await page.playToTheEnd()
    const aims = await page.verdict()
    await page.click("Look back")
    await page.settle()
    return { aims, slips: await page.texts(".slips li"), moves: await page.texts(".moves label") }
  }

  const taps = Array.from({ length: 951 }, (_, i) => 25 + 50 * i)
  await page.click("2006")
  await page.begin()
  await page.aimAt(taps[0])
  await page.run(drum, taps)
  const first = await lookBack()

  // Eight of the taps come too soon after the first twist.
  assert.equal(first.moves.length, 943)
  const [turns, hummed, notes] = first.aims.join().match(/\d+/g).map(Number)
  assert.equal(first.slips.length, turns + notes - hummed)

  const last = taps.at(-1)
  await page.chooseMove("last")
  await page.begin("Take it from here", last - 3000)
  await page.playTo(last - 600)
  await page.hold([[last, last + 20]])
  assert.deepEqual(await lookBack(), first)
})
