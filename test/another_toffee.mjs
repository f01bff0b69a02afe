#!/usr/bin/env node
// Brings the stiff toffee of 2006 to 1968, and records its creaks on the real speaker.
import assert from "node:assert/strict"
import { part, stretchesOf } from "./support/measures.mjs"
import { play } from "./support/play.mjs"
import { recordingsOf } from "./support/recording.mjs"

const [recital] = await play(async (page) => {
  const readAlbum = () => page.run(() => localStorage.getItem("toffee-album"))
  const album = await readAlbum()
  await page.click("1968")
  await page.run(async ({ find, settle }) => {
    const option = await find("option", "2006")
    option.selected = true
    option.closest("select").dispatchEvent(new Event("change", { bubbles: true }))
    await settle()
  })
  await page.begin()

  // Two twists, a peel and their creaks all fall in the opening hush, and none overlap.
  await page.hold([[25, 75], [485, 575], [1525, 2025]])
  await page.playToTheEnd()
  assert.deepEqual(await page.verdict(), [
    "Toffee still wrapped",
    "Heads turned 6 times",
    "She hums 22 of 22 notes",
  ])
  assert.equal(await readAlbum(), album)
  return recordingsOf(page)
})

// A beat is 620 ms in 1968, where it was 700 in the toffee's own year.
assert.deepEqual(stretchesOf(part(recital, recital.start, 2970)), [
  [25, 205], [485, 665], [695, 855], [1195, 1355], [1525, 2025], [2645, 2805],
])
