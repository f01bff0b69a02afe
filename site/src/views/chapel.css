.mortar { stroke: #2b2338; stroke-width: 2 }
.recess { fill: #2c243b; stroke: #4b3e58; stroke-width: 12 }
.molding { fill: #52445e; stroke: #251e31; stroke-width: 3 }
.opening { stroke: var(--lead); stroke-width: 10 }
.sill { fill: #64546d; stroke: #251e31; stroke-width: 3 }
.rib { fill: none; stroke: #52445e; stroke-width: 34 }
.floor { fill: #1c1524 }
.iron { fill: none; stroke: #16101b; stroke-width: 5; stroke-linecap: round }
.wax { fill: #fdf0d0 }
.flame { fill: #fff3c0; stroke: #ffb347; stroke-width: 2 }

/* The bare wall lets the page show through, and high contrast may have made that white. */
@media (forced-colors: active) {
  .bare { forced-color-adjust: none; background: var(--night) }
}
