// Fetches what the real speaker has played, for measures.mjs.
import { samplesPerMs } from "./measures.mjs"

async function renderAsBase64({ clocks }) {
  const reader = new FileReader()
  reader.readAsDataURL(new Blob([(await recorder.startRendering()).getChannelData(0)]))
  await new Promise((resolve) => (reader.onload = resolve))
  return [reader.result.split(",")[1], clocks]
}

// Ends the recording, and returns all of it, in pieces. A piece starts with each `begin`, with the
// humming, and with each slip of the browser's clock. Its times are those of its recital or humming.
export async function recordingsOf({ run }) {
  const [base64, clocks] = await run(renderAsBase64)
  const samples = new Float32Array(Uint8Array.from(Buffer.from(base64, "base64")).buffer)
  return clocks.map(({ cut, origin }, index) => {
    const nextCut = clocks[index + 1]?.cut ?? samples.length / samplesPerMs
    const piece = samples.subarray(cut * samplesPerMs, nextCut * samplesPerMs)
    return { samples: piece, start: cut - origin, end: nextCut - origin }
  })
}
