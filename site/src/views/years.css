header, nav { position: absolute; font-size: max(12px, min(20 * var(--unit), 4vw)); text-align: center }

header {
  inset: 0 0 calc(590 * var(--unit));
  display: grid;
  align-content: safe center;
  justify-items: center;
  gap: 0.8em;
  padding: 0.5em 1em;
}
h1 { margin: 0; color: var(--gold); font-size: 4em; font-weight: normal; line-height: 1 }
h1 small { display: block; color: var(--cream); font-size: 0.42em; font-style: italic; letter-spacing: 0 }
p { max-width: 33em; margin: 0; color: #d9d0e2; line-height: 1.35; text-wrap: balance; outline: none }

nav {
  inset: auto 0 0;
  min-height: calc(276 * var(--unit));
  display: flex;
  flex-wrap: wrap;
  place-content: center;
  gap: 0.4em 1.2vw;
  background: var(--night);
}
nav button {
  display: grid;
  gap: 0;
  align-content: start;
  justify-items: center;
  width: min(12.5vw, 170 * var(--unit));
  padding: 0.3em;
  font-size: inherit;
  line-height: 1.25;
}
nav button:enabled:hover svg { transform: scale(1.06) rotate(8deg) }
svg { width: 90%; height: auto; margin-bottom: 0.3em; transition: transform 0.4s }
b { color: var(--gold) }
span { color: var(--faded); font-size: 0.85em; font-style: italic; white-space: nowrap }
nav small { color: var(--faded); font-size: 0.65em; letter-spacing: 0.12em; line-height: 1; text-transform: uppercase }

@media (max-aspect-ratio: 2/3) {
  nav button { width: 22vw }
  svg { width: calc(70 * var(--unit)) }
  nav:has(small) svg { width: calc(58 * var(--unit)) }
}

@media (forced-colors: active) {
  nav button:disabled svg { opacity: 0.5 }
}
