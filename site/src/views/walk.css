.walk { position: absolute; inset: 0; display: grid; grid-template: minmax(0, 1fr) auto / 100% }

/* The verdict covers only the road, so the picture shrinks if the verdict needs more room. */
.picture { position: relative; height: calc(100% + min(276 * var(--unit), 100% * 276 / 624)) }

.verdict {
  position: relative;
  min-height: calc(276 * var(--unit));
  display: grid;
  align-content: center;
  justify-items: center;
  gap: 0.7em;
  padding: 0.6em 1em;
  background: var(--night);
  font-size: max(13px, min(20 * var(--unit), 4vw));
  text-align: center;
}
.verdict > * { margin: 0 }

h2 { color: var(--gold); font-size: 0.8em; letter-spacing: 0.16em; text-transform: uppercase; outline: none }
.verdict > .brought { margin-top: -0.5em; color: var(--faded); font-size: 0.9em }
.remark { font-size: 1.3em; font-style: italic; line-height: 1.25; text-wrap: balance }

ul { display: flex; flex-wrap: wrap; justify-content: center; gap: 0.1em 1.5em; padding: 0 0 0.4em }
li { display: flex; align-items: center; gap: 0.35em; margin: 0; color: #ff9d8c }
li.met { color: #a9e3b4 }
