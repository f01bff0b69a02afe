#!/usr/bin/env node
// Double clicks on Chromium's own audio clock, with its processor slowed twelve times.
import assert from "node:assert/strict"
import { setTimeout as sleep } from "node:timers/promises"
import { play } from "./support/play.mjs"

// The real clock, except that a script can skip the rest of a recital.
function allowSkipping() {
  const { get } = Object.getOwnPropertyDescriptor(BaseAudioContext.prototype, "currentTime")
  window.skipped = 0
  Object.defineProperty(AudioContext.prototype, "currentTime", {
    get() {
      return get.call(this) + skipped
    },
  })
}

await play(
  async (page) => {
    const slowBy = (rate) => page.tell("Emulation.setCPUThrottlingRate", { rate })
    const mouse = (isDown) => page.mouse("left", isDown)
    await page.run(allowSkipping)
    for (const press of [mouse, page.finger]) {
      await page.click("1968")
      for (const label of ["Begin", "Try again"]) {
        await page.moveTo(await page.middleOf("button", label))
        await slowBy(12)

        // A hand doesn't wait for the page to answer.
        const first = [press(true), press(false)]
        await sleep(180)
        await Promise.all([...first, press(true), press(false)])
        await page.middleOf("button", "Pause")
        await slowBy(1)
        await page.run(({ settle }) => settle().then(() => (skipped += 60)))
        assert.deepEqual(await page.verdict(), [
          "Toffee still wrapped",
          "Nobody turned round",
          "She hums 22 of 22 notes",
        ])
        assert.deepEqual(await page.noises(), [], `${press.name} on ${label}`)
      }
      await page.click("All years")
    }
  },
  { hasRealClock: true },
)
