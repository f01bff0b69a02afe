@import "stet/look";

@palette { color: #e0a640; gray: warm }

:root {
  --font-sans: "Iowan Old Style", "Palatino Linotype", Palatino, Georgia, "Liberation Serif", serif;
  --font-heading: var(--font-sans);
  --font-size: 17px;
  --night: #0d0b18;
  --lead: #0c0912;
  --gold: #f6cf7a;
  --cream: #f6ecd6;
  --faded: #bfb3c4;

  /* The size on the screen of one unit of the pictures. */
  --unit: min(100dvh / 900, 100vw / 440);
  background: var(--night);
}

main { position: fixed; inset: 0; overflow: hidden; background: var(--night); color: var(--cream) }

/* Each layer is painted by itself, so that the moving glass doesn't repaint the walls. */
.layer { position: absolute; inset: 0; width: 100%; height: 100%; will-change: transform }

/* Greens look far brighter than other hues, so their glass is darkened by this much. */
.pane, .petal { --dim: calc(20% * max(0, 1 - max(var(--hue) - 160, 160 - var(--hue)) / 65)) }

#chapel {
  cursor: pointer;
  touch-action: none;
  user-select: none;
  -webkit-user-select: none;
  -webkit-tap-highlight-color: transparent;
}

@media (prefers-reduced-motion: reduce) {
  * { animation: none !important }
}

.choices { display: flex; flex-wrap: wrap; justify-content: center; gap: 0.5rem }

/* The zoom's buttons go below the glass, beside its key. */
.look-back figure div:has(> button) { inset: 100% 0 auto auto }

.printed {
  border-radius: 4px;
  background: var(--cream);
  box-shadow: inset 0 0 0 7px var(--cream), inset 0 0 0 8px #b99c62, 0 1rem 4rem #000;
  color: #2a1c1a;
}

dialog.printed {
  width: min(36rem, 100vw - 1.2rem);
  max-width: none;
  padding: clamp(1.1rem, 4vw, 2.2rem);
  border: none;
  font-size: min(17px, 4vw);
  line-height: 1.35;
  text-align: center;
}
dialog.printed[open] { display: grid; gap: 0.85em }
dialog.printed > * { margin: 0 }
dialog.printed h2 { font-size: 2em; font-weight: normal; line-height: 1.1 }
dialog.printed p { text-wrap: balance }
dialog.printed button:not(.primary) { background: #e6d5ae }
dialog.printed::backdrop { background: #0d0b1850; backdrop-filter: none }

/* A phone on its side has no room for a tall programme, so it opens out into two pages. */
@media (max-height: 480px) and (min-width: 560px) {
  dialog.printed:has(.story) { display: block; columns: 2; width: 94vw; padding: 1.2rem; font-size: 14px }
  dialog.printed:has(.story) > * { margin-bottom: 0.6em; break-inside: avoid }
}

/* High contrast replaces the colors of words and buttons, but not those of the pictures behind. */
@media (forced-colors: active) {
  button.ghost { background: ButtonFace }
  button:disabled { opacity: 1 }
  .printed, dialog.printed { border: 1px solid }

  /* These stand on a picture, against which a focus ring could be lost. */
  :is(header, figure) button:focus-visible { outline-offset: -5px }
}
