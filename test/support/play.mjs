// The one way that a script plays the built page. Times are in milliseconds, on the recital's clock.
import { withPage } from "./chromium.mjs"
import { addControls } from "./controls.mjs"
import { handsOn } from "./hands.mjs"
import { recordInsteadOfPlaying } from "./stand_in.mjs"

export const years = [1968, 1972, 1977, 1985, 1996, 2005, 2006]

function fillAlbum(years) {
  const memory = { is_unwrapped: false, is_unnoticed: true, kept: [] }
  const by_year = years.map((year) => [year, memory])
  localStorage.setItem("toffee-album", JSON.stringify({ by_year }))
}

// `steps` gets a page that has the calls in controls.mjs, the input in hands.mjs, and these:
// - `hold(holds, press)` makes each hold, so that it sounds from its first time until its second.
// - `run(code, ...values)` calls a function inside the page, with the controls and those values.
// - `tell(command, params)` sends Chromium a command.
//
// The page's sound goes to a stand-in, whose clock moves only by `playTo`, unless `hasRealClock`.
// The other options are the stand-in's.
export function play(steps, { yearsBeen = years, hasRealClock = false, ...standIn } = {}) {
  const prepare = `() => {
    if (!${hasRealClock}) (${recordInsteadOfPlaying})(${JSON.stringify(standIn)});
    (${fillAlbum})([${yearsBeen}])
  }`
  return withPage(process.env.SITE, prepare, async ({ tell, evaluate }) => {
    const run = (code, ...values) =>
      evaluate(`() => (${code})(controls, ...${JSON.stringify(values)})`)
    const page = { run, tell, ...handsOn(tell) }
    for (const name of await evaluate(addControls)) {
      page[name] = (...values) => run(`(controls, ...values) => controls.${name}(...values)`, ...values)
    }
    page.hold = async (holds, press = page.scriptedSpace) => {
      for (const [from, to] of holds) {
        await page.aimAt(from)
        await press(true)
        await page.aimAt(to)
        await press(false)
      }
    }
    return steps(page)
  })
}
