#!/usr/bin/env node
// Brings the stiff toffee of 2006 to 1968, and records its creaks on the real speaker.
import assert from "node:assert/strict"
import { part, stretchesOf } from "./support/measures.mjs"
import { record } from "./support/recording.mjs"

const { seen, samples } = await record(
  async ({ click, find, hold, playTo, settle, verdict }) => {
    const album = localStorage.getItem("toffee-album")
    await click("1968")
    const option = await find("option", "2006")
    option.selected = true
    option.closest("select").dispatchEvent(new Event("change", { bubbles: true }))
    await settle()
    await click("Begin")

    // Two twists, a peel and their creaks all fall in the opening hush, and none overlap.
    for (const [from, to] of [[0.6, 0.65], [1.06, 1.15], [2.1, 2.6]]) await hold(from, to)
    await playTo(49.4)
    return { aims: await verdict(), isAlbumSame: localStorage.getItem("toffee-album") === album }
  },
  { yearsBeen: [1968, 1972, 1977, 1985, 1996, 2005, 2006] },
)

assert.deepEqual(seen, {
  aims: ["Toffee still wrapped", "Heads turned 6 times", "She hums 22 of 22 notes"],
  isAlbumSame: true,
})

// A beat is 620 ms in 1968, where it was 700 in the toffee's own year.
assert.deepEqual(stretchesOf(part(samples, 0, 3570)), [
  [625, 805], [1085, 1265], [1295, 1455], [1795, 1955], [2125, 2625], [3245, 3405],
])
