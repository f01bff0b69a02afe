@import "stet/look";

@palette { color: #e0a640; gray: warm }

:root {
  --font-sans: "Iowan Old Style", "Palatino Linotype", Palatino, Georgia, "Liberation Serif", serif;
  --font-heading: var(--font-sans);
  --font-size: 17px;
  --night: #0d0b18;
  --lead: #0c0912;
  --gold: #f6cf7a;
  --cream: #f6ecd6;
  --faded: #bfb3c4;

  /* The size on the screen of one unit of the pictures. */
  --unit: min(100dvh / 900, 100vw / 440);
  background: var(--night);
}

main { position: fixed; inset: 0; overflow: hidden; background: var(--night); color: var(--cream) }

/* Each layer is painted by itself, so that the moving glass doesn't repaint the walls. */
.layer { position: absolute; inset: 0; width: 100%; height: 100%; will-change: transform }

#chapel {
  cursor: pointer;
  touch-action: none;
  user-select: none;
  -webkit-user-select: none;
  -webkit-tap-highlight-color: transparent;
}

@media (prefers-reduced-motion: reduce) {
  * { animation: none !important }
}

.choices { display: flex; flex-wrap: wrap; justify-content: center; gap: 0.5rem }
