header {
  position: absolute;
  inset: 0 0 auto;
  display: flex;
  align-items: start;
  gap: 0.3rem;
  padding: min(1.2rem, 2vw);
  font-size: clamp(13px, 2vw, 20px);
  line-height: 1.25;
  pointer-events: none;
  text-shadow: 0 1px 4px #000;
}
header p { display: grid; max-width: 22vw; margin: 0 auto 0 0 }
header b { color: var(--gold); white-space: nowrap }
header button { pointer-events: auto }
