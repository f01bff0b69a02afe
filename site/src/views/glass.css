.pane { --glow: 0%; --turn: 0 }
.pane.lit { --glow: 15% }
.light-1 { --turn: -9 }
.light-2 { --turn: 9 }

.ground, .motif { stroke: var(--lead); stroke-width: 1.6; transition: fill 0.15s }
.ground { fill: hsl(calc(var(--hue) + var(--turn)) 74% calc(37% + var(--glow) - var(--dim))) }
.motif { fill: hsl(calc(var(--hue) - var(--turn)) calc(86% - var(--dim)) calc(59% + var(--glow) - 1.3 * var(--dim))) }
.facet { fill: #fff; opacity: 0.1 }
.lead { fill: none; stroke: var(--lead); stroke-width: 6 }

.clear .ground { fill: #cfdcee30 }
.clear .motif { fill: #cfdcee48 }

.heart { fill: #fffaf0; stroke: var(--lead); stroke-width: 3; stroke-linejoin: round }
.past { fill: #0a0814; opacity: 0.35 }
.line { stroke: var(--gold); stroke-width: 3 }
