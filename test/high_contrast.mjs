#!/usr/bin/env node
// With forced colors, Pause, the row of steps and the chosen slip can all be made out.
import assert from "node:assert/strict"
import { changesIn, contrastsOf, forceColors, legible, look } from "./support/eyes.mjs"
import { play } from "./support/play.mjs"

for (const scheme of ["light", "dark"]) {
  await play(async (page) => {
    const expectLegible = async (...names) => {
      const contrasts = await contrastsOf(page)
      for (const name of names) {
        assert(contrasts[name] >= legible, `${scheme}: ${name} has a contrast of ${contrasts[name]}`)
      }
    }

    await forceColors(page, scheme, [1000, 700])
    await page.click("1968")
    await page.begin()
    await look(page)
    await page.hold([[4500, 4550], [8500, 8550], [10_500, 12_200]], page.space)
    await look(page)
    await expectLegible("Pause icon", "tap", "hold")
    const done = await changesIn(page, ".next-move li")
    assert.deepEqual(done.map((share) => Math.round(10 * share)), [10, 10, 3, 0], `${scheme}: ${done}`)

    await page.playToTheEnd()
    await page.click("Look back")
    await look(page)
    await page.click("A crackle had no cover")
    await look(page)
    await expectLegible("A crackle had no cover", "round 1, 8.5 s")
    assert.deepEqual(await changesIn(page, ".slips .entry"), [1], `${scheme}: the chosen slip`)
    const radios = await changesIn(page, ".moves input")
    assert.deepEqual(radios.map((share) => share > 0.3), [false, true, false], `${scheme}: the move`)
  })
}
