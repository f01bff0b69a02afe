#!/usr/bin/env node
// With forced colors, Pause, the row of steps and the chosen slip can all be made out.
import assert from "node:assert/strict"
import { changesIn, contrastsOf, forceColors, legible, look } from "./support/eyes.mjs"
import { play } from "./support/hands.mjs"

for (const scheme of ["light", "dark"]) {
  await play(async (hands) => {
    const expectLegible = async (...names) => {
      const contrasts = await contrastsOf(hands)
      for (const name of names) {
        assert(contrasts[name] >= legible, `${scheme}: ${name} has a contrast of ${contrasts[name]}`)
      }
    }

    await forceColors(hands, scheme, [1000, 700])
    await hands.click("1968")
    await hands.begin("Begin")
    await look(hands)
    for (const [from, to] of [[4500, 4550], [8500, 8550], [10_500, 12_200]]) await hands.hold(from, to)
    await look(hands)
    await expectLegible("Pause icon", "tap", "hold")
    const done = await changesIn(hands, ".next-move li")
    assert.deepEqual(done.map((share) => Math.round(10 * share)), [10, 10, 3, 0], `${scheme}: ${done}`)

    await hands.playTo(60_000)
    await hands.click("Look back")
    await look(hands)
    await hands.click("A crackle had no cover")
    await look(hands)
    await expectLegible("A crackle had no cover", "round 1, 8.5 s")
    assert.deepEqual(await changesIn(hands, ".slips .entry"), [1], `${scheme}: the chosen slip`)
    const radios = await changesIn(hands, ".moves input")
    assert.deepEqual(radios.map((share) => share > 0.3), [false, true, false], `${scheme}: the move`)
  })
}
