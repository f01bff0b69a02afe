#!/usr/bin/env node
// A press counts only if it was made during the evening, however late the page hears of it. Each
// way to start one is tried with each way to press.
import assert from "node:assert/strict"
import { setTimeout as sleep } from "node:timers/promises"
import { play } from "./support/hands.mjs"

const now = () => Date.now() / 1000

await play(async (hands) => {
  const clickAll = async (...labels) => {
    for (const label of labels) await hands.click(label)
  }
  const lookBack = async () => {
    await hands.hold(9000, 9200)
    await hands.playTo(60_000)
    await hands.click("Look back")
    await hands.inPage(async ({ find }) => (await find(".moves label:first-of-type")).click())
  }

  // Each goes from a recital to the button that starts another, whose music starts at that time.
  const starts = [
    ["Begin", 0, () => clickAll("Pause", "Programme")],
    ["Start again", 0, () => clickAll("Pause")],
    ["Try again", 0, () => hands.playTo(60_000)],
    ["My turn", 0, () => clickAll("Pause", "Programme", "Show me how")],
    ["Take it from here", 6000, lookBack],
  ]
  const mouse = (isDown, madeAt) => hands.mouse("left", isDown, madeAt)
  const rightThenLeft = async (isDown, madeAt) => {
    for (const button of ["right", "left"]) await hands.mouse(button, isDown, madeAt)
  }

  await hands.click("1977")
  await hands.begin("Begin")
  await hands.moveTo(await hands.middleOf("#chapel"))
  for (const [label, start, goToButton] of starts) {
    // The retake drops the first move, so it needs an evening that has none yet.
    if (start > 0) await clickAll("Pause").then(() => hands.begin("Start again"))
    await goToButton()
    const beforeItAppeared = now()
    await hands.begin(label, start)
    await hands.inPage(({ settle }) => settle())
    const afterItAppeared = now()
    await sleep(700)

    // Holds each kind of press in turn, and returns when each was heard of and let go.
    const pressEach = async (madeAt, first, length) => {
      const holds = []
      for (const press of [mouse, rightThenLeft, hands.finger, hands.space]) {
        const from = start + first + length * holds.length
        await hands.playTo(from)
        await press(true, madeAt)
        await hands.playTo(from + length)
        await press(false)
        holds.push([from, from + length])
      }
      return holds
    }

    // These are at least 700 ms old, and the music has had less than that.
    await pressEach(afterItAppeared, 500, 40)
    assert.deepEqual(await hands.noises(), [], `a press before the music, after ${label}`)

    // The music may have run on while the picture was being drawn.
    await pressEach(beforeItAppeared, 20_000, 1000)
    assert.deepEqual(await hands.noises(), [], `a press before the picture, after ${label}`)

    const holds = await pressEach(now() - 0.3, 30_000, 200)
    assert.deepEqual(await hands.noises(), holds, `a press in the evening, after ${label}`)
  }
})
