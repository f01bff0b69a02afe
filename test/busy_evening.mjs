#!/usr/bin/env node
// Drums twenty times a second through the last recital, looks back, and retakes the final tap.
import assert from "node:assert/strict"
import { record } from "./support/recording.mjs"

const { seen } = await record(
  async ({ click, find, playTo, settle, verdict }) => {
    const main = await find("main")
    const tap = (seconds) => {
      for (const [type, time] of [["keydown", seconds], ["keyup", seconds + 0.02]]) {
        recorder.currentTime = time
        main.dispatchEvent(new KeyboardEvent(type, { key: " ", bubbles: true }))
      }
    }
    const texts = (selector) => [...document.querySelectorAll(selector)].map((it) => it.textContent)
    const lookBackAt = async (seconds) => {
      await playTo(seconds)
      const aims = await verdict()
      await click("Look back")
      await find(".moves")
      return { aims, slips: texts(".slips li"), moves: texts(".moves label") }
    }

    for (const label of ["Take your seat", "Begin"]) await click(label)
    await playTo(0.6)
    for (let time = 600; time <= 48_100; time += 50) tap(time / 1000)
    const first = await lookBackAt(60)

    const lastMove = await find(".moves label:last-of-type")
    lastMove.click()
    await settle()
    await click("Take it from here")
    await playTo(63)
    tap(63.575)
    return { first, retaken: await lookBackAt(70) }
  },
  { yearsBeen: [1968, 1972, 1977, 1985, 1996, 2005] },
)

// Of the 951 taps, eight come too soon after the first twist.
const { aims, slips, moves } = seen.first
assert.equal(moves.length, 943)
const [turns, hummed, notes] = aims.join().match(/\d+/g).map(Number)
assert.equal(slips.length, turns + notes - hummed)
assert.deepEqual(seen.retaken, seen.first)
