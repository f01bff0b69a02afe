.look-back {
  position: absolute;
  inset: 0;
  display: grid;
  grid-template: auto minmax(0, 1fr) / minmax(0, 1fr) min(28em, 52%);
  gap: 0.5em 1.5em;
  max-width: 76rem;
  margin: auto;
  padding: min(1.2rem, 2vmin);
  font-size: clamp(13px, min(4vw, 3.6dvh), 17px);
  line-height: 1.3;
}

header { grid-column: 1 / -1; display: flex; align-items: center; justify-content: space-between }
h2 { margin: 0 0.3em; color: var(--gold); font-size: 0.85em; letter-spacing: 0.16em; text-transform: uppercase; outline: none }

figure { display: grid; grid-template-rows: minmax(0, 1fr) auto; gap: 0.2em; margin: 0 }

.printed { display: grid; grid-template-rows: minmax(0, 1fr); align-self: center; max-height: 100%; padding: 1em }
.pages { padding: 0.2em; overflow-y: auto }

h3 { margin: 0.3em 0; color: #86381f; font-size: 0.8em; letter-spacing: 0.14em; text-align: center; text-transform: uppercase }
ol { margin: 0; padding: 0; list-style: none }
li { margin: 0; border-top: 1px solid #e0cfa8 }
.entry { flex: 1; display: flex; align-items: baseline; justify-content: space-between; gap: 0.5em; padding: 0.45em 0.3em }
.entry small { color: #6a5646; font-size: 0.85em; white-space: nowrap }
.left { margin: 0.5em 0; font-style: italic; text-align: center; text-wrap: balance }

@media (max-aspect-ratio: 1) {
  .look-back { grid-template: auto minmax(0, 1fr) auto / minmax(0, 1fr) }
  .printed { justify-self: center; width: min(100%, 34em); max-height: 42dvh }
}
