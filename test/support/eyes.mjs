// Measures what's on the screen from its pixels, since a style doesn't say what's behind it.

// WCAG's least contrasts, for words and for shapes.
export const [legible, distinct] = [4.5, 3]

export async function forceColors({ tell }, scheme, [width, height]) {
  const media = { "forced-colors": "active", "prefers-color-scheme": scheme }
  const features = Object.entries(media).map(([name, value]) => ({ name, value }))
  await tell("Emulation.setEmulatedMedia", { features })
  await tell("Emulation.setDeviceMetricsOverride", { width, height, deviceScaleFactor: 2, mobile: false })
}

// Waits for any fade to end, and keeps the picture in the page as `latest`, and the last as `earlier`.
export async function look({ tell, run }) {
  await run(async ({ settle }) => {
    await settle()
    const fades = document.getAnimations().filter((it) => it.effect.getTiming().iterations === 1)
    await Promise.allSettled(fades.map((it) => it.finished))
  })
  const { data } = await tell("Page.captureScreenshot", { optimizeForSpeed: true })
  await run(async (_, png) => {
    const bytes = Uint8Array.from(atob(png), (it) => it.charCodeAt(0))
    const picture = await createImageBitmap(new Blob([bytes]))
    const pen = new OffscreenCanvas(picture.width, picture.height).getContext("2d")
    pen.drawImage(picture, 0, 0)
    const linear = (value) => (value <= 10 ? value / 3294 : ((value + 14.025) / 269.025) ** 2.4)
    window.contrast = (a, b) => (Math.max(a, b) + 0.05) / (Math.min(a, b) + 0.05)
    window.earlier = window.latest

    // The luminance of each pixel in a box, row by row.
    window.latest = ({ x, y, width, height }) => {
      const { data } = pen.getImageData(...[x, y, width, height].map((it) => Math.round(2 * it)))
      return Array.from({ length: data.length / 4 }, (_, i) => {
        const [red, green, blue] = [...data.subarray(4 * i, 4 * i + 3)].map(linear)
        return 0.2126 * red + 0.7152 * green + 0.0722 * blue
      })
    }
  }, data)
}

// The contrast of each piece of text in view, and of each icon in a button, by name. Most of a
// piece's pixels are its background, and the one that's least like them is its ink.
export function contrastsOf({ run }) {
  return run(() => {
    const root = document.querySelector("dialog[open]") ?? document.body
    const pieces = [...root.querySelectorAll("button > svg:not(nav *)")].map((icon) => {
      const button = icon.parentElement
      return [`${button.ariaLabel ?? button.textContent} icon`, icon, icon.getBoundingClientRect()]
    })
    for (const texts = document.createTreeWalker(root, NodeFilter.SHOW_TEXT); texts.nextNode(); ) {
      const [text, range] = [texts.currentNode, new Range()]
      range.selectNode(text)
      if (!text.data.trim()) continue
      for (const box of range.getClientRects()) pieces.push([text.data.trim(), text.parentElement, box])
    }
    for (const list of root.querySelectorAll("select")) {
      const { x, y, width, height } = list.getBoundingClientRect()
      pieces.push(["the list", list, new DOMRect(x + 6, y + 6, width / 2, height - 12)])
    }

    const found = {}
    for (const [name, element, box] of pieces) {
      const frame = (element.closest(".pages, dialog") ?? document.querySelector("main")).getBoundingClientRect()
      const isInView = frame.top <= box.top && box.bottom <= frame.bottom
      if (!isInView || box.width < 2 || element.closest(".sr-only")) continue
      const pixels = latest(box).sort((a, b) => a - b)
      const ground = pixels[pixels.length >> 1]
      const ink = Math.max(contrast(ground, pixels[0]), contrast(ground, pixels.at(-1)))
      found[name] = Math.min(ink, found[name] ?? Infinity)
    }
    return found
  })
}

// For each match, the share of its width in which something inside its border has changed
// distinctly between the last two looks.
export function changesIn({ run }, selector) {
  const measure = (_, selector, distinct) =>
    [...document.querySelectorAll(selector)].map((element) => {
      const { x, y, width, height } = element.getBoundingClientRect()
      const inside = { x: x + 3, y: y + 3, width: width - 6, height: height - 6 }
      const [before, after, columns] = [earlier(inside), latest(inside), Math.round(2 * inside.width)]
      const changed = after.flatMap((it, i) => (contrast(it, before[i]) >= distinct ? [i % columns] : []))
      return new Set(changed).size / columns
    })
  return run(measure, selector, distinct)
}
