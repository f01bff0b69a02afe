#!/usr/bin/env node
// A press counts only if it was made during the evening, however late the page hears of it. Each
// way to start one is tried with each way to press.
import assert from "node:assert/strict"
import { setTimeout as sleep } from "node:timers/promises"
import { play } from "./support/play.mjs"

const now = () => Date.now() / 1000

await play(async (page) => {
  const lookBack = async () => {
    await page.hold([[9000, 9200]], page.space)
    await page.playToTheEnd()
    await page.click("Look back")
    await page.chooseMove("first")
  }

  // Each goes from a recital to the button that starts another, whose music starts at that time.
  const starts = [
    ["Begin", 0, () => page.click("Pause", "Programme")],
    ["Start again", 0, () => page.click("Pause")],
    ["Try again", 0, () => page.playToTheEnd()],
    ["My turn", 0, () => page.click("Pause", "Programme", "Show me how")],
    ["Take it from here", 6000, lookBack],
  ]
  const mouse = (isDown, madeAt) => page.mouse("left", isDown, madeAt)
  const rightThenLeft = async (isDown, madeAt) => {
    for (const button of ["right", "left"]) await page.mouse(button, isDown, madeAt)
  }

  await page.click("1977")
  await page.begin()
  await page.moveTo(await page.middleOf("#chapel"))
  for (const [label, start, goToButton] of starts) {
    // The retake drops the first move, so it needs an evening that has none yet.
    if (start > 0) await page.click("Pause").then(() => page.begin("Start again"))
    await goToButton()
    const beforeItAppeared = now()
    await page.begin(label, start)
    await page.settle()
    const afterItAppeared = now()
    await sleep(700)

    // Holds each kind of press in turn, and returns when each was heard of and let go.
    const pressEach = async (madeAt, first, length) => {
      const holds = []
      for (const press of [mouse, rightThenLeft, page.finger, page.space]) {
        const from = start + first + length * holds.length
        const hold = [from, from + length]
        await page.hold([hold], (isDown) => press(isDown, isDown ? madeAt : undefined))
        holds.push(hold)
      }
      return holds
    }

    // These are at least 700 ms old, and the music has had less than that.
    await pressEach(afterItAppeared, 500, 40)
    assert.deepEqual(await page.noises(), [], `a press before the music, after ${label}`)

    // The music may have run on while the picture was being drawn.
    await pressEach(beforeItAppeared, 20_000, 1000)
    assert.deepEqual(await page.noises(), [], `a press before the picture, after ${label}`)

    const holds = await pressEach(now() - 0.3, 30_000, 200)
    assert.deepEqual(await page.noises(), holds, `a press in the evening, after ${label}`)
  }
})
