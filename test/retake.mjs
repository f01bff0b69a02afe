#!/usr/bin/env node
// Checks that a retake is silent until its music starts, and then sounds just like the same moves
// played straight through.
import assert from "node:assert/strict"
import { difference, levelOf, part } from "./support/measures.mjs"
import { play } from "./support/play.mjs"
import { recordingsOf } from "./support/recording.mjs"

async function playStraight(page, { year, kept, fresh }) {
  await page.click(year)
  await page.begin()
  await page.hold([...kept, ...fresh])
  return recordingsOf(page)
}

// Returns the retake's recording, which is in two pieces if the sound is stopped.
async function playRetaken(page, { year, kept, start, fresh }, stop) {
  await page.click(year)
  await page.begin()
  await page.hold([...kept, [start + 3000, start + 3500]])
  await page.playToTheEnd()
  await page.click("Look back")
  await page.chooseMove("last")
  await page.begin("Take it from here", start)
  if (stop) {
    await page.playTo(stop)
    await page.stopSound()
    await page.giveSoundBack(2000)
    await page.click("Carry on")
  }
  await page.hold(fresh)
  const [_firstTake, _humming, ...retake] = await recordingsOf(page)
  return retake
}

const goodWay = [[4500, 4550], [7000, 7050], [10_500, 12_200], [18_000, 20_300]]
const peel = { year: "1977", kept: [[3600, 6100]], fresh: [[9100, 11_000]] }
for (const evening of [
  // These start partway through a strong note, a rustle, a rustle that has looped and a crackle,
  // whose creak is still to come. The browser may stop the sound, before the music starts or after.
  { year: "1968", kept: goodWay, start: 27_000, fresh: [[27_900, 29_500], [33_000, 33_050]] },
  { ...peel, start: 4000, stops: [3700, 5000] },
  { ...peel, start: 5800 },
  { year: "1985", kept: [[500, 600], [3200, 3400]], start: 3300, fresh: [[6500, 6550]] },
]) {
  const { year, start, stops = [] } = evening
  const [straight] = await play((page) => playStraight(page, evening))
  for (const stop of [undefined, ...stops]) {
    const [before, after = before] = await play((page) => playRetaken(page, evening, stop))
    const what = `${year} from ${start}${stop ? `, stopped at ${stop},` : ""}`
    const assertSilent = (...span) => assert(levelOf(part(...span)) < 1e-6, `${what} starts early`)
    const assertAlike = (sound, from, to) => {
      const expected = part(straight, from, to)
      const error = levelOf(difference(expected, sound))
      assert(levelOf(expected) > 0.01 && error < 1e-6, `${what} is out by ${error}`)
    }

    // The humming has 200 ms to fade.
    assertSilent(before, before.start + 200, Math.min(start, before.end))
    if (stop < start) assertSilent(after, after.start, start)
    if (stop > start) assertAlike(before, start, stop)
    const rest = Math.max(start, stop ?? start)
    assertAlike(after, rest, rest + 12_000)
  }
}
