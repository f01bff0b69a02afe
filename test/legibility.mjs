#!/usr/bin/env node
// With forced colors, every word and every button's icon is legible, on every screen.
import assert from "node:assert/strict"
import { contrastsOf, forceColors, legible, look } from "./support/eyes.mjs"
import { play } from "./support/play.mjs"

const faint = []
for (const scheme of ["light", "dark"]) {
  await play(async (page) => {
    const read = async (screen) => {
      for (const size of [[1000, 700], [360, 640]]) {
        await forceColors(page, scheme, size)
        await look(page)
        const contrasts = Object.entries(await contrastsOf(page))
        assert(contrasts.length > 3, `there's nothing to read on ${screen}`)
        for (const [name, contrast] of contrasts) {
          if (contrast < legible) faint.push(`${scheme}, ${size[0]} wide, ${screen}: ${name}`)
        }
      }
    }

    // This leaves years that are locked, and a window that's marked as retaken.
    await page.run(async ({ find }) => {
      await find("nav")
      const memory = { is_unwrapped: true, is_unnoticed: true, kept: [0], is_retaken: true }
      const newValue = JSON.stringify({ by_year: [1968, 1972].map((year) => [year, memory]) })
      localStorage.setItem("toffee-album", newValue)
      dispatchEvent(new StorageEvent("storage", { key: "toffee-album", newValue, storageArea: localStorage }))
    })
    await read("the years")
    await page.click("1968")
    await read("the programme")
    await page.begin("Show me how")
    await page.playTo(11_000)
    await read("a demonstration")
    await page.begin("My turn")
    await page.hold([[4500, 4550], [8500, 8550], [10_500, 12_800]], page.space)
    await read("the recital")
    await page.click("Pause")
    await read("a pause")
    await page.click("Carry on")
    await page.hold([[24_300, 24_500]], page.space)
    await page.playToTheEnd()
    await read("the walk home")
    await page.click("Look back")
    await read("looking back")
    await page.click("A crackle had no cover")
    await read("a chosen slip")
  })
}
assert.deepEqual(faint, [])
