#!/usr/bin/env node
// Checks the real speaker when the browser stops its sound, withholds it and gives it back.
import assert from "node:assert/strict"
import { difference, levelOf, part, stretchesOf } from "./support/measures.mjs"
import { play } from "./support/play.mjs"
import { recordingsOf } from "./support/recording.mjs"

async function expectCard(page, isExpected, when) {
  await page.settle()
  const isUp = await page.run(() => document.body.innerText.includes("The bow waits"))
  assert.equal(isUp, isExpected, `the card is ${isUp ? "up" : "missing"} ${when}`)
}

// Browsers have two names for sound that they've stopped.
for (const state of ["suspended", "interrupted"]) {
  const [_abandoned, beforeTheSlip, afterTheSlip] = await play(async (page) => {
    await page.click("1968")
    await page.begin()
    await page.run(() => {
      recorder.delay = new Promise((resolve) => (window.catchUp = resolve))
    })
    await page.click("Pause", "Carry on", "Pause")
    await page.begin("Start again")
    await expectCard(page, false, "before a slow device has answered")
    await page.run(() => catchUp())
    await expectCard(page, false, "when a slow device answers")

    // This press comes before the page has heard of the stop.
    await page.playTo(1400)
    await page.run(({ scriptedSpace }, state) => {
      recorder.stopSound(state)
      return scriptedSpace(true)
    }, state)
    await page.scriptedSpace(false)
    await expectCard(page, true, "when the sound stops")
    await page.click("Carry on", "Pause", "Carry on")
    await expectCard(page, false, "while the sound is withheld")
    for (const isDown of [true, false]) await page.scriptedSpace(isDown)
    await page.giveSoundBack()
    await expectCard(page, false, "when the sound comes at last")

    await page.playTo(2400)
    await page.stopSound(state)
    await expectCard(page, true, "when the sound stops again")
    await page.giveSoundBack(10_000)
    await expectCard(page, true, "when the sound is given back")
    assert.equal(await page.run(() => recorder.state), "suspended", "the sound runs behind the card")
    await page.click("Carry on")
    await page.playTo(2900)
    assert.deepEqual(await page.texts("header span"), ["0 of 22 notes heard"])

    await page.playToTheEnd()
    await page.stopSound(state)
    await expectCard(page, false, "on the walk home")
    await page.giveSoundBack()
    assert.equal(await page.run(() => recorder.state), "running")
    assert.deepEqual(await page.verdict(), [
      "Toffee still wrapped",
      "Nobody turned round",
      "She hums 22 of 22 notes",
    ])
    return recordingsOf(page)
  })
  assert.deepEqual(stretchesOf(beforeTheSlip), [])
  assert.deepEqual(stretchesOf(part(afterTheSlip, afterTheSlip.start, 3400)), [[2970, 3400]])
}

// A browser may run its clock for a while before the page can stop it again. Those two seconds have
// to be silent, and the rest has to sound as if nothing had happened.
function recordStops(stops) {
  return play(async (page) => {
    await page.click("1985")
    await page.begin("Show me how")
    for (const time of stops) {
      await page.playTo(time)
      await page.stopSound()
      await page.giveSoundBack(2000)
      await page.click("Carry on")
    }
    return recordingsOf(page)
  })
}

// These fall in the hush, a crackle, a creak, bare notes, and rustles before and after they loop.
const stops = [1400, 3150, 4100, 8400, 13_400, 20_400, 25_400, 27_400, 37_400]
const [[whole], pieces] = [await recordStops([]), await recordStops(stops)]
assert.equal(pieces.length, stops.length + 1)
for (const [index, piece] of pieces.entries()) {
  const [from, to] = [stops[index - 1] ?? piece.start, stops[index] ?? 60_000]
  const error = levelOf(difference(part(whole, from, to), piece))
  assert(error < 1e-6, `the sound from ${from} to ${to} is out by ${error}`)
  if (index > 0) assert.equal(levelOf(part(piece, from - 1999, from - 1)), 0, `the pause at ${from}`)
}
assert.equal(levelOf(part(pieces.at(-1), 59_400, 62_000)), 0, "something outlasts the applause")

// Chromium's own audio clock, which a script can stop and start behind the page's back.
function keepContext() {
  window.AudioContext = class extends AudioContext {
    constructor() {
      super()
      window.context = this
    }
  }
}

async function waitForSound({ settle }, state) {
  for (const deadline = Date.now() + 30_000; context.state !== state; await settle()) {
    if (Date.now() > deadline) throw new Error(`the sound was never ${state}`)
  }
}

await play(
  async (page) => {
    await page.run(keepContext)
    await page.click("1968")
    await page.begin()
    await page.run(waitForSound, "running")
    await expectCard(page, false, "when the real clock starts")
    await page.run(async ({ find }) => {
      await context.suspend()
      await find("h2", "The bow waits")
      await context.resume()
    })
    await page.run(waitForSound, "suspended")
    await expectCard(page, true, "when the real clock is started again")
    await page.click("Carry on")
    await page.run(waitForSound, "running")
    await expectCard(page, false, "when you carry on")
  },
  { hasRealClock: true },
)
