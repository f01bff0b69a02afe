#!/usr/bin/env node
// Only the mouse's main button takes hold and lets go, and it does so as if the others were up.
import assert from "node:assert/strict"
import { play } from "./support/play.mjs"

await play(async (page) => {
  for (const [from, to] of [[11_000, 13_000], [10_000, 13_000], [11_000, 11_500]]) {
    await page.click("1968")
    await page.begin()
    await page.moveTo(await page.middleOf("#chapel"))
    await page.hold([[4500, 4550], [7000, 7050]], page.space)
    const changes = [
      [10_500, "left", true],
      [12_200, "left", false],
      [from, "right", true],
      [to, "right", false],
    ]
    for (const [time, button, isDown] of changes.sort((a, b) => a[0] - b[0])) {
      await page.aimAt(time)
      await page.mouse(button, isDown)
    }
    await page.playToTheEnd()
    assert.deepEqual(await page.noises(), [[4500, 4680], [7000, 7180], [10_500, 12_200]])
    assert.deepEqual(await page.verdict(), [
      "Toffee still wrapped",
      "Nobody turned round",
      "She hums 22 of 22 notes",
    ])
    await page.click("All years")
  }
})

// Wanders at random, with any buttons down. The model knows only of the main one.
await play(async (page) => {
  let seed = 1
  const choose = (choices) => choices[(seed = (seed * 16_807) % 2_147_483_647) % choices.length]
  await page.click("1977")
  await page.begin()
  const places = {
    picture: await page.middleOf("#chapel"),
    pause: await page.middleOf("button", "Pause"),
    outside: { x: -50, y: 200 },
  }

  // The first peel outlasts each walk, and a step outlasts the shortest rustle.
  for (let walk = 0; walk < 24; walk++) {
    const [down, steps, rustles] = [new Set(), [], []]
    let [place, pressedOn, isPaused] = ["picture", null, false]
    await page.moveTo(places.picture)
    for (let time = 1000; time < 5000 && !isPaused; time += 200) {
      await page.aimAt(time)
      const step = choose(["left", "left", "right", "middle", "picture", "pause", "outside"])
      if (step in places) {
        steps.push(`to ${(place = step)}`)
        await page.moveTo(places[place])
        continue
      }

      // A press outside the window isn't the page's. Nor is it the page that drops a button's click
      // if another of the mouse's buttons changes partway through it.
      const isDown = !down.has(step)
      if (isDown && place === "outside") continue
      if (step !== "left" && down.has("left") && pressedOn === "pause") continue
      down[isDown ? "add" : "delete"](step)
      steps.push(`${step} ${isDown ? "down" : "up"}`)
      await page.mouse(step, isDown)
      if (step !== "left") continue
      if (isDown) pressedOn = place
      if (isDown && place === "picture") rustles.push([time, null])
      if (!isDown && pressedOn === "picture") rustles.at(-1)[1] = time
      isPaused = !isDown && pressedOn === "pause" && place === "pause"
    }

    const what = steps.join(", ")
    assert.deepEqual(await page.texts("dialog h2"), isPaused ? ["The bow waits"] : [], what)
    if (!isPaused) {
      await page.aimAt(5000)
      if (rustles.at(-1)?.[1] === null) rustles.at(-1)[1] = 5000
      await page.click("Pause")
    }
    for (const button of down) await page.mouse(button, false)
    assert.deepEqual(await page.noises(), rustles, what)
    await page.begin("Start again")
  }
})
