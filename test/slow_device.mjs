#!/usr/bin/env node
// Double clicks on Chromium's own audio clock, with its processor slowed twelve times.
import assert from "node:assert/strict"
import { setTimeout as sleep } from "node:timers/promises"
import { play } from "./support/hands.mjs"

// The real clock, except that a script can skip the rest of a recital.
function allowSkipping() {
  const { get } = Object.getOwnPropertyDescriptor(BaseAudioContext.prototype, "currentTime")
  window.skipped = 0
  Object.defineProperty(AudioContext.prototype, "currentTime", {
    get() {
      return get.call(this) + skipped
    },
  })
}

await play(
  async (hands) => {
    const slowBy = (rate) => hands.tell("Emulation.setCPUThrottlingRate", { rate })
    const mouse = (isDown) => hands.mouse("left", isDown)
    await hands.inPage(allowSkipping)
    for (const press of [mouse, hands.finger]) {
      await hands.click("1968")
      for (const label of ["Begin", "Try again"]) {
        await hands.moveTo(await hands.middleOf("button", label))
        await slowBy(12)

        // A hand doesn't wait for the page to answer.
        const first = [press(true), press(false)]
        await sleep(180)
        await Promise.all([...first, press(true), press(false)])
        await hands.middleOf("button", "Pause")
        await slowBy(1)
        await hands.inPage(({ settle }) => settle().then(() => (skipped += 60)))
        assert.deepEqual(await hands.verdict(), [
          "Toffee still wrapped",
          "Nobody turned round",
          "She hums 22 of 22 notes",
        ])
        assert.deepEqual(await hands.noises(), [], `${press.name} on ${label}`)
      }
      await hands.click("All years")
    }
  },
  { hasRealClock: true },
)
