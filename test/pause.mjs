#!/usr/bin/env node
// Checks that the real speaker pauses, carries on, starts again and falls silent.
import assert from "node:assert/strict"
import { levelOf, part, stretchesOf } from "./support/measures.mjs"
import { play } from "./support/play.mjs"
import { recordingsOf } from "./support/recording.mjs"

const [first, second, stiff] = await play(async (page) => {
  const expectSound = async (state) => assert.equal(await page.run(() => recorder.state), state)
  const begin = (label) => page.begin(label).then(() => expectSound("running"))
  const pause = () => page.click("Pause").then(() => expectSound("suspended"))

  // This toffee begins with a peel, which the pause interrupts.
  await page.click("1977")
  await begin("Begin")
  await page.aimAt(425)
  await page.scriptedSpace(true)
  await page.aimAt(1425)
  await pause()
  await page.click("Carry on")
  await expectSound("running")
  await page.playTo(4400)
  await pause()
  await begin("Start again")
  await page.playTo(4400)
  await pause()

  // This one is stiff, and is left while its creak is still to come.
  await page.click("Programme", "All years", "1985")
  await begin("Begin")
  await page.hold([[425, 725]])
  await pause()
  await page.click("Programme")
  return recordingsOf(page)
})

// The rustle doesn't come back after the pause.
assert.deepEqual(stretchesOf(first), [[425, 1425], [2970, 4400]])

// A solo that's left stops within 100 ms, and the next has its whole opening hush.
const lastSolo = [second.start, second.start + 100]
assert.deepEqual(stretchesOf(second), [lastSolo, [2970, 4400]])
assert.deepEqual(stretchesOf(part(stiff, stiff.start, 1400)), [lastSolo, [425, 605]])

// The creak is faded out and not stopped, so a trace of it may be left.
assert(levelOf(part(stiff, 1400, stiff.end)) < 1e-6, "something sounds after the recital is left")

// A demonstration's noises are all sent ahead, and mustn't outlive it.
const takenOver = await play(async (page) => {
  await page.click("1968")
  await page.begin("Show me how")
  await page.playTo(400)
  await page.begin("My turn")
  await page.click("Pause", "Programme")
  return recordingsOf(page)
})
for (const sound of takenOver) {
  assert(levelOf(sound) < 1e-6, "a demonstration goes on sounding after it's left")
}
