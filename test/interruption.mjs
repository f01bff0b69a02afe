#!/usr/bin/env node
// Checks the real speaker when the browser stops its sound, withholds it and gives it back.
import assert from "node:assert/strict"
import { inPage } from "./support/chromium.mjs"
import { levelOf, part, stretchesOf } from "./support/measures.mjs"
import { controls, record } from "./support/recording.mjs"

// Browsers have two names for sound that they've stopped.
for (const state of ["suspended", "interrupted"]) {
  const steps = async ({ click, find, key, playTo, settle, verdict }, state) => {
    const expectCard = async (isExpected, when) => {
      await settle()
      const isUp = document.body.innerText.includes("The bow waits")
      if (isUp !== isExpected) throw new Error(`the card is ${isUp ? "up" : "missing"} ${when}`)
    }

    recorder.delay = new Promise((resolve) => (window.catchUp = resolve))
    for (const label of ["Pause", "Carry on", "Pause", "Start again"]) await click(label)
    await expectCard(false, "before a slow device has answered")
    catchUp()
    await expectCard(false, "when a slow device answers")

    await playTo(2)
    recorder.stopSound(state)
    await key("keydown", " ")
    await key("keyup", " ")
    await expectCard(true, "when the sound stops")
    for (const label of ["Carry on", "Pause", "Carry on"]) await click(label)
    await expectCard(false, "while the sound is withheld")
    await key("keydown", " ")
    await key("keyup", " ")
    recorder.giveSoundBack()
    await expectCard(false, "when the sound comes at last")

    await playTo(3)
    recorder.stopSound(state)
    await expectCard(true, "when the sound stops again")
    recorder.giveSoundBack()
    recorder.currentTime += 10
    await expectCard(true, "when the sound is given back")
    if (recorder.state !== "suspended") throw new Error("the sound runs behind the card")
    await click("Carry on")
    await playTo(13.5)
    const { innerText } = await find("header span")
    if (innerText !== "0 of 22 notes heard") throw new Error(`the hush ends with ${innerText}`)

    await playTo(60)
    recorder.stopSound(state)
    await expectCard(false, "on the walk home")
    recorder.giveSoundBack()
    await settle()
    return [recorder.state, ...(await verdict())]
  }
  const { seen, samples } = await record(`async (controls) => {
    for (const label of ["Take your seat", "Begin"]) await controls.click(label)
    return (${steps})(controls, "${state}")
  }`)
  assert.deepEqual(seen, [
    "running",
    "Toffee still wrapped",
    "Nobody turned round",
    "She hums 22 of 22 notes",
  ])
  assert.deepEqual(stretchesOf(part(samples, 0, 14_000)), [[13_570, 14_000]])
}

// A browser may run its clock for a while before the page can stop it again. Those two seconds have
// to be silent, and the rest has to sound as if nothing had happened.
const yearsBeen = [1968, 1972, 1977]
const demonstrate = async ({ click, playTo, settle }, stops) => {
  for (const label of ["1985", "Show me how"]) await click(label)
  for (const [index, time] of stops.entries()) {
    await playTo(time / 1000 + 2 * index)
    recorder.stopSound("interrupted")
    await settle()
    recorder.giveSoundBack()
    recorder.currentTime += 2
    await settle()
    await click("Carry on")
  }
}
const recordStops = async (stops) =>
  (await record(`(controls) => (${demonstrate})(controls, [${stops}])`, { yearsBeen })).samples

// These fall in the hush, a crackle, a creak, bare notes, and rustles before and after they loop.
const stops = [2000, 3750, 4700, 9000, 14_000, 21_000, 26_000, 28_000, 38_000]
const [whole, broken] = [await recordStops([]), await recordStops(stops)]
for (const [index, to] of [...stops, 60_000].entries()) {
  const [from, shift] = [stops[index - 1] ?? 0, 2000 * index]
  const expected = part(whole, from, to)
  const error = levelOf(part(broken, from + shift, to + shift).map((it, at) => it - expected[at]))
  assert(error < 1e-6, `the sound from ${from} to ${to} is out by ${error}`)
  assert.equal(levelOf(part(broken, to + shift + 1, to + shift + 1999)), 0, `the pause at ${to}`)
}

// Chromium's own audio clock, which a script can stop and start behind the page's back.
function keepContext() {
  window.AudioContext = class extends AudioContext {
    constructor() {
      super()
      window.context = this
    }
  }
}
const onRealClock = async ({ click, find, settle }) => {
  const reach = async (state) => {
    for (const deadline = Date.now() + 30_000; context.state !== state; await settle()) {
      if (Date.now() > deadline) throw new Error(`the sound was never ${state}`)
    }
    await settle()
    return document.body.innerText.includes("The bow waits")
  }
  for (const label of ["Take your seat", "Begin"]) await click(label)
  const cards = [await reach("running")]
  await context.suspend()
  await find("h2", "The bow waits")
  await context.resume()
  cards.push(await reach("suspended"))
  await click("Carry on")
  return [...cards, await reach("running")]
}
const cards = await inPage(process.env.SITE, keepContext, `() => (${onRealClock})((${controls})())`)
assert.deepEqual(cards, [false, true, false])
