#!/usr/bin/env node
// The page tests have a fake speaker. This records what the real one plays, and measures it.
import assert from "node:assert/strict"
import { inPage } from "./support/chromium.mjs"

// The page gets an audio context that records, and whose clock moves only when it's told to.
function recordInsteadOfPlaying() {
  window.AudioContext = class extends OfflineAudioContext {
    currentTime = 0
    baseLatency = 0.01
    outputLatency = 0.1
    constructor() {
      super(1, 70 * 48_000, 48_000)
      window.recorder = this
    }
    async resume() {}
  }

  // Without its echo, the chapel's silences are exact.
  ConvolverNode.prototype.connect = () => {}
}

async function playAndListen() {
  const frame = () => new Promise(requestAnimationFrame)
  const find = async (selector) => {
    while (!document.querySelector(selector)) await frame()
    return document.querySelector(selector)
  }
  const spaceBar = async (seconds, type) => {
    recorder.currentTime = seconds
    await frame()
    const main = await find("main")
    main.dispatchEvent(new KeyboardEvent(type, { key: " ", bubbles: true }))
    await frame()
  }

  for (const button of ["header .primary", "dialog .primary"]) (await find(button)).click()
  await find(".next-move")

  // Two twists and a peel fall in the opening hush. Then the sixth note is covered both times.
  for (const [from, to] of [[1, 1.05], [1.6, 1.65], [2.2, 3], [7.6, 7.9], [27.4, 27.7]]) {
    await spaceBar(from, "keydown")
    await spaceBar(to, "keyup")
  }
  recorder.currentTime = 49.4
  const verdict = (await find(".verdict ul")).innerText.split("\n")

  // These are the stretches of sound, in milliseconds.
  const stretches = []
  const recording = await recorder.startRendering()
  recording.getChannelData(0).forEach((sample, index) => {
    if (sample === 0) return
    const time = Math.round(index / 48)
    if (stretches.at(-1)?.[1] > time - 20) stretches.at(-1)[1] = time
    else stretches.push([time, time])
  })
  return { verdict, stretches }
}

const { verdict, stretches } = await inPage(process.env.SITE, recordInsteadOfPlaying, playAndListen)

assert.deepEqual(verdict, ["Toffee still wrapped", "Heads turned 3 times", "She hums 21 of 22 notes"])
assert.deepEqual(stretches, [
  // The wrapper sounds 25 ms after the key, which is the soonest that it can.
  [1025, 1205],
  [1625, 1805],
  [2225, 3025],
  // The violin plays four lines of 15 beats, each of which fades for 200 ms.
  [3600, 13_100],
  [13_520, 23_020],
  [23_440, 32_940],
  [33_360, 42_860],
  // The applause follows a hush of 1.2 s.
  [44_480, 47_080],
  // She hums from 50 s, with a gap for the sixth note, and then the tune's own rest.
  [50_000, 53_720],
  [54_960, 59_300],
  [59_920, 69_220],
])
