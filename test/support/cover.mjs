// Checks README.md's levels of cover at one sample rate, in each ear, with the echo.
import assert from "node:assert/strict"
import { earsOf, hearOnly, inStereo, notesHeard } from "./ears.mjs"
import { play, years } from "./play.mjs"

const hiddenBy = { crackle: ["strong"], rustle: ["firm", "strong"], creak: ["firm", "strong"] }

// The last toffee is stiff, so its twists creak 700 ms after they're let go.
async function hearEachNoise(page) {
  await hearOnly(page, "wrapper")
  await page.click("2006")
  await page.begin()
  await page.hold([[1000, 1050], [3000, 3050], [5000, 7000]])
  return earsOf(page)
}

async function hearSolo(page, year) {
  await hearOnly(page, "music")
  await page.click(year)
  await page.begin()
  return { ears: await earsOf(page), notes: await notesHeard(page) }
}

async function levelsOfNoises(rate) {
  const ears = await play(hearEachNoise, inStereo(rate, 8))
  return ears.map((level) => {
    // A creak can fall on any part of a rustle, so this takes the loudest 100 ms of that.
    const parts = Array.from({ length: 380 }, (_, i) => level(5000 + 5 * i, 5100 + 5 * i))
    const creak = level(1750, 1910)
    const both = Math.hypot(creak, Math.max(...parts))
    return { crackle: level(1000, 1180), rustle: level(5000, 7000), creak, "rustle with a creak": both }
  })
}

// The spans of this length, from the first note until after the last, that start on a whole 5 ms.
function spansOf(notes, length) {
  const [first, last] = [notes[0].start, notes.at(-1).end + 1000].map((it) => Math.ceil(it / 5))
  return Array.from({ length: last - first }, (_, i) => [5 * (first + i), 5 * (first + i) + length])
}

// A note hides a noise from its start until 100 ms after its end.
function isHidden(notes, kind, [from, to]) {
  const covers = notes.filter((note) => hiddenBy[kind].includes(note.loudness))
  let hiddenUntil = from
  for (const { start, end } of covers) {
    if (start <= hiddenUntil) hiddenUntil = Math.max(hiddenUntil, end + 100)
  }
  return hiddenUntil >= to
}

// A note swells for 30 ms before its start, and fades for 200 ms after its end.
function isSteady(notes, [from, to]) {
  const meets = (start, end) => start < to && from < end
  return !notes.some(({ start, end }) => meets(start - 30, start) || meets(end, end + 200))
}

export async function checkCover(rate) {
  const noises = await levelsOfNoises(rate)
  for (const year of years) {
    const { ears, notes } = await play((page) => hearSolo(page, year), inStereo(rate))
    const moments = spansOf(notes, 10)
    const steady = spansOf(notes, 100).filter((it) => isSteady(notes, it))
    const expectMusic = (side, noise, spans) => {
      assert(spans.length > 100, `${year} has too little that's ${side} than a ${noise}`)
      for (const [ear, level] of ears.entries()) {
        const levels = spans.map((span) => level(...span))
        const worst = side === "louder" ? Math.min(...levels) : Math.max(...levels)
        const when = `at ${rate} Hz, ${spans[levels.indexOf(worst)][0]} ms into ${year}`
        const what = `${when}, the music is ${worst} and a ${noise} ${noises[ear][noise]}`
        assert.equal(worst > noises[ear][noise] ? "louder" : "quieter", side, what)
      }
    }

    for (const kind of Object.keys(hiddenBy)) {
      expectMusic("louder", kind, moments.filter((it) => isHidden(notes, kind, it)))
      expectMusic("quieter", kind, steady.filter((it) => !isHidden(notes, kind, it)))
    }
    const covered = steady.filter((it) => isHidden(notes, "rustle", it))
    expectMusic("louder", "rustle with a creak", covered)
  }
}
