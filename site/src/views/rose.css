.stone { fill: #1d172b; stroke: #5d4d68; stroke-width: 5 }

.petal > *, .hub > * {
  fill: #171c38;
  stroke: var(--lead);
  stroke-width: 1.2;
  stroke-linejoin: round;
  transition: fill 0.5s;
}

.kept .deep { fill: hsl(var(--hue) 76% calc(38% - var(--dim))) }
.kept .bright { fill: hsl(var(--hue) calc(86% - var(--dim)) calc(59% - 1.3 * var(--dim))) }
.kept.lit .deep { fill: hsl(var(--hue) 100% 68%); transition-duration: 0.06s }
.kept.lit .bright { fill: hsl(var(--hue) 100% 90%); transition-duration: 0.06s }
.clear > * { fill: #a9c2f044 }
.clear.lit > * { stroke: #dfe8f6 }

.hub.kept > * { fill: #ffd98a }
.hub.kept circle { fill: #a85a17 }
