#!/usr/bin/env node
// Checks that a retake is silent until its music starts, and then sounds just like the same moves
// played straight through.
import assert from "node:assert/strict"
import { levelOf, part } from "./support/measures.mjs"
import { record } from "./support/recording.mjs"

const yearsBeen = [1968, 1972, 1977]

// The recorder's clock is at this many milliseconds when a retake's music starts.
const restart = 60_600

// Holds are in seconds, on the recital's clock. Each sounds 25 ms after its key.
async function play({ click, find, hold, playTo, settle }, { year, first, retake }) {
  const make = async (holds, origin) => {
    for (const [from, to] of holds) await hold(origin + from - 0.025, origin + to - 0.025)
  }
  for (const label of [year, "Begin"]) await click(label)
  await make(first, 0.6)
  if (!retake) return

  await playTo(60)
  await click("Look back")
  ;(await find(".moves label:last-of-type")).click()
  await settle()
  await click("Take it from here")
  let origin = 60.6 - retake.start
  if (retake.stop) {
    await playTo(origin + retake.stop)
    recorder.stopSound("interrupted")
    await settle()
    recorder.giveSoundBack()
    recorder.currentTime += 2
    origin += 2
    await settle()
    await click("Carry on")
  }
  await make(retake.fresh, origin)
}

async function recordEvening(evening) {
  const steps = `(controls) => (${play})(controls, ${JSON.stringify(evening)})`
  return (await record(steps, { yearsBeen })).samples
}

function assertAlike(actual, expected, what) {
  const error = levelOf(actual.map((sample, index) => sample - expected[index]))
  assert(levelOf(expected) > 0.01 && error < 1e-6, `${what} is out by ${error}`)
}

const goodWay = [[4.5, 4.55], [7, 7.05], [10.5, 12.2], [18, 20.3]]
const peel = { year: "1977", kept: [[3.6, 6.1]], fresh: [[9.1, 11]] }
for (const { year, kept, start, fresh, stops = [null] } of [
  // These start partway through a strong note, a rustle, a rustle that has looped and a crackle,
  // whose creak is still to come. The browser may stop the sound, before the music starts or after.
  { year: "1968", kept: goodWay, start: 27, fresh: [[27.9, 29.5], [33, 33.05]] },
  { ...peel, start: 4, stops: [null, 3.7, 5] },
  { ...peel, start: 5.8 },
  { year: "1985", kept: [[0.5, 0.6], [3.2, 3.4]], start: 3.3, fresh: [[6.5, 6.55]] },
]) {
  const straight = await recordEvening({ year, first: [...kept, ...fresh] })
  const expected = part(straight, 600 + 1000 * start, 80_000)
  for (const stop of stops) {
    const first = [...kept, [start + 3, start + 3.5]]
    const retaken = await recordEvening({ year, first, retake: { start, fresh, stop } })
    const what = `${year} from ${start} s${stop ? `, stopped at ${stop} s,` : ""}`

    // So much of the music comes before the two seconds for which it's stopped.
    const [before, gap] = stop ? [Math.max(0, 1000 * (stop - start)), 2000] : [0, 0]
    const rest = restart + before + gap
    assert(levelOf(part(retaken, 60_200, before ? restart : rest)) < 1e-6, `${what} starts early`)
    if (before) assertAlike(part(retaken, restart, restart + before), expected, what)
    assertAlike(part(retaken, rest, rest + 12_000), part(expected, before, before + 12_000), what)
  }
}
