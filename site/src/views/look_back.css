.look-back {
  position: absolute;
  inset: 0;
  display: grid;
  grid-template: auto minmax(0, 1fr) / minmax(0, 1fr) min(28em, 52%);
  gap: 0.5em 1.5em;
  max-width: 76rem;
  margin: auto;
  padding: min(1.2rem, 2vmin);
  font-size: clamp(13px, min(4vw, 3.6dvh), 17px);
  line-height: 1.3;
}

header { grid-column: 1 / -1; display: flex; align-items: center; justify-content: space-between }
h2 { margin: 0 0.3em; color: var(--gold); font-size: 0.85em; letter-spacing: 0.16em; text-transform: uppercase; outline: none }

figure { display: grid; grid-template-rows: minmax(0, 1fr) auto; gap: 0.2em; margin: 0 }

.printed { display: grid; grid-template-rows: minmax(0, 1fr); align-self: center; max-height: 100%; padding: 1em }

/* A shadow at the foot says that there's more, until the paper scrolls up to cover it. */
.pages {
  padding: 0.2em;
  overflow-y: auto;
  background:
    linear-gradient(transparent, var(--cream) 50%) bottom / 100% 3em no-repeat local,
    linear-gradient(transparent, #8a6a3870) bottom / 100% 1.2em no-repeat;
}

h3 { margin: 0.7em 0 0.4em; color: #86381f; font-size: 0.8em; letter-spacing: 0.14em; text-align: center; text-transform: uppercase }
ol { margin: 0; padding: 0; list-style: none }
li, label { margin: 0; border-top: 1px solid #e0cfa8 }
li button, label { display: flex; align-items: center; gap: 0.2em; width: 100%; padding: 0 0.3em; font: inherit; cursor: pointer }
li button[aria-pressed=true], label:has(:checked) { background: #f1d493 }
input { margin: 0 }
.entry { flex: 1; display: flex; align-items: baseline; justify-content: space-between; gap: 0.5em; padding: 0.45em 0.3em }
.entry small { color: #6a5646; font-size: 0.85em; white-space: nowrap }
.left { margin: 0.2em 0; font-style: italic; text-align: center; text-wrap: balance }

footer { display: flex; align-items: center; gap: 0.6em; padding: 0.6em 0.2em 0.1em 0.5em; border-top: 1px solid #b99c62 }
footer p { flex: 1; margin: 0; color: #6a5646; font-size: 0.85em; font-style: italic }

@media (max-aspect-ratio: 1) {
  .look-back { grid-template: auto minmax(0, 1fr) auto / minmax(0, 1fr) }
  .printed { justify-self: center; width: min(100%, 34em); max-height: 42dvh }
}

@media (forced-colors: active) {
  li button[aria-pressed=true] { forced-color-adjust: none; background: Highlight; color: HighlightText; outline-color: CanvasText }
  li button[aria-pressed=true] small { color: inherit }
}
