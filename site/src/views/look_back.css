.look-back {
  position: absolute;
  inset: 0;
  display: grid;
  grid-template: auto minmax(0, 1fr) / minmax(0, 1fr);
  gap: 0.5em 1.5em;
  max-width: 76rem;
  margin: auto;
  padding: min(1.2rem, 2vmin);
  font-size: clamp(13px, min(4vw, 3.6dvh), 17px);
  line-height: 1.3;
}

header { grid-column: 1 / -1; display: flex; align-items: center; justify-content: space-between }
h2 { margin: 0 0.3em; color: var(--gold); font-size: 0.85em; letter-spacing: 0.16em; text-transform: uppercase; outline: none }

figure { display: grid; grid-template-rows: minmax(0, 1fr) auto; gap: 0.2em; margin: 0 }
