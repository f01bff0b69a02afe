.waxed { --paper: #f0dfb4; --print: #c8843a }
.cellophane { --paper: #e03a55c8; --print: #ff9fae80 }
.foil { --paper: #e9b830; --print: #fff0a8 }
.lacquered { --paper: #1f7f8c; --print: #e8c56a }
.striped { --paper: #f2f5ec; --print: #2f9560 }
.tartan { --paper: #b02a30; --print: #1e4d3a }

.paper { fill: var(--paper); stroke: #2a1512; stroke-width: 2; stroke-linejoin: round }
.print { stroke: var(--print); stroke-width: 9 }
.crease { stroke: #2a151270; stroke-width: 2; stroke-linecap: round }
.curl { fill: #fff7e4; stroke: #2a1512; stroke-width: 2; stroke-linejoin: round }
.sweet { fill: #b8681f; stroke: #6d350e; stroke-width: 3 }
.gloss { fill: none; stroke: #ffffff80; stroke-width: 5; stroke-linecap: round }

.noisy { animation: tremble 0.07s linear infinite alternate }
@keyframes tremble {
  from { transform: rotate(-2.5deg) }
  to { transform: rotate(2.5deg) scale(1.04) }
}

.eaten {
  --toward: 120px;
  transform: translateX(var(--toward)) scale(0.2);
  opacity: 0;
  transition: transform 0.7s 0.5s, opacity 0.2s 1s;
}
.eaten.yours { --toward: -120px }
.eaten .wrapper { transform: translateY(40px); opacity: 0; transition: all 0.4s }

.next-move {
  position: absolute;
  inset: auto 0 0;
  height: calc(94 * var(--unit));
  display: grid;
  place-content: center;
  gap: calc(7 * var(--unit));
  font-size: max(12px, 20 * var(--unit));
  line-height: 1.25;
  text-align: center;
  pointer-events: none;
}
p { margin: 0 0.5em; text-wrap: balance }
ol { display: flex; justify-content: center; gap: 0.3em; margin: 0; padding: 0; list-style: none }
li {
  width: 2.7em;
  margin: 0;
  padding: 0.15em 0;
  border: 2px solid #6b412a;
  border-radius: 1em;
  background: linear-gradient(to right, #96561a var(--done), transparent var(--done));
  font-size: 0.78em;
}
li.peel { width: 6.5em }
li.current { border-color: var(--gold); box-shadow: 0 0 12px #f6cf7a70 }

/* No one color of words suits both the fill and the rest, so the fill is a bar beneath them. */
@media (forced-colors: active) {
  ol { justify-self: center; padding: 3px; border-radius: 0.4em; background: Canvas }
  li, li.current {
    forced-color-adjust: none;
    padding: 0 0 0.5em;
    border: 1px solid;
    border-radius: 0.3em;
    background: linear-gradient(to right, Highlight var(--done), Canvas var(--done)) bottom / 100% 0.5em no-repeat;
    box-shadow: none;
    color: CanvasText;
  }
  li.current { outline: 2px solid }
}
