#!/usr/bin/env node
// Only the mouse's main button takes hold and lets go, and it does so as if the others were up.
import assert from "node:assert/strict"
import { play } from "./support/hands.mjs"

await play(async (hands) => {
  for (const [from, to] of [[11_000, 13_000], [10_000, 13_000], [11_000, 11_500]]) {
    await hands.click("1968")
    await hands.begin("Begin")
    await hands.moveTo(await hands.middleOf("#chapel"))
    for (const time of [4500, 7000]) await hands.hold(time, time + 50)
    const changes = [
      [10_500, "left", true],
      [12_200, "left", false],
      [from, "right", true],
      [to, "right", false],
    ]
    for (const [time, button, isDown] of changes.sort((a, b) => a[0] - b[0])) {
      await hands.playTo(time)
      await hands.mouse(button, isDown)
    }
    await hands.playTo(60_000)
    assert.deepEqual(await hands.noises(), [[4500, 4680], [7000, 7180], [10_500, 12_200]])
    assert.deepEqual(await hands.verdict(), [
      "Toffee still wrapped",
      "Nobody turned round",
      "She hums 22 of 22 notes",
    ])
    await hands.click("All years")
  }
})
