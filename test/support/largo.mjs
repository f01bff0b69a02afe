// The tune of the first and last recitals, written out apart from the page's own copy.
const [G, A, B, D, rest] = [67, 69, 71, 74, null]

// Each is a MIDI pitch, and a length in half beats.
const score = [
  [[B, 3], [D, 1], [D, 4], [B, 3], [A, 1], [G, 4], [A, 3], [B, 1], [D, 3], [B, 1], [A, 6], [rest, 2]],
  [[B, 3], [D, 1], [D, 4], [B, 3], [A, 1], [G, 4], [A, 2], [B, 2], [A, 3], [G, 1], [G, 6], [rest, 2]],
].flat()

// The 22 notes, if the first is at `time`. Times are in milliseconds.
export function largo(time, beat) {
  const notes = []
  for (const [pitch, halfBeats] of score) {
    const end = time + (halfBeats * beat) / 2
    if (pitch !== rest) notes.push({ pitch, start: time, end })
    time = end
  }
  return notes
}
