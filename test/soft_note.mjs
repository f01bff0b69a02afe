#!/usr/bin/env node
// A rustle that has no cover is louder than the soft note over it, whatever the device's rate.
import assert from "node:assert/strict"
import { listen } from "./support/ears.mjs"

async function rustleUnderASoftNote({ click, find, hold, playTo }) {
  for (const [from, to] of [[4500, 4550], [7000, 7050], [37_950, 38_100]]) await hold(from, to)
  await playTo(55)
  await click("Look back")
  return [...(await find(".slips")).children].map((slip) => slip.textContent)
}

for (const rate of [16_000, 24_000, 44_100, 48_000, 96_000]) {
  const evening = { year: 1968, rate, seconds: 39 }
  const music = await listen({ ...evening, part: "music" })
  const wrapper = await listen({ ...evening, part: "wrapper" }, rustleUnderASoftNote)
  assert.deepEqual(wrapper.seen, ["A rustle had no cover round 2, 37.95 s"])
  for (const ear of [0, 1]) {
    const [note, rustle] = [music, wrapper].map(({ ears }) => ears[ear](37_950, 38_100))
    assert(0 < note && note < rustle, `at ${rate} Hz, the music is ${note} and the rustle ${rustle}`)
  }
}
