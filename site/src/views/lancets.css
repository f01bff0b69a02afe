svg { display: block; width: 100%; height: 100%; min-height: 0; user-select: none }

.opening { stroke: #52445e; stroke-width: 5 }
.sill { fill: #64546d }
.name { fill: var(--gold); font-size: 14px; text-anchor: middle }
.time { fill: var(--faded); font-size: 11px; text-anchor: end; dominant-baseline: middle }

.noise { --ink: #fff }
.noise.noticed { --ink: #ff6a55 }
.noise rect { fill: #120c1cb0; stroke: var(--ink); stroke-width: 0.6 }
.noise polyline { fill: none; stroke: var(--ink); stroke-width: 0.9; stroke-linejoin: round }

.chosen { fill: var(--gold); stroke: var(--gold); stroke-width: 1.6; stroke-linejoin: round }

.glare { fill: #ff6a55; stroke: var(--lead); stroke-width: 1.5 }
.exclamation { stroke: var(--lead); stroke-width: 2.2; stroke-linecap: round }

.lost rect { fill: none; stroke: var(--cream); stroke-width: 1.2; stroke-dasharray: 3 2 }
.lost text { fill: #8c1f1a; font-size: 11px; font-weight: bold; text-anchor: middle; dominant-baseline: central }

.key { display: flex; justify-content: center; gap: 1em; min-height: 2rem; margin: 0 6.5rem 0 0; color: var(--faded); font-size: 0.85em }
.key span { display: flex; align-items: center; gap: 0.25em }
.key svg { width: 1.4em; height: 1.4em }
