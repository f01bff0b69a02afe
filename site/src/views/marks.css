.aim rect { fill: #120c1cb0; stroke: var(--gold); stroke-width: 2.5 }
.aim.creak rect { stroke: #fff; stroke-dasharray: 7 4 }
.aim text {
  fill: var(--cream);
  font-size: 13px;
  font-weight: bold;
  letter-spacing: 0.25em;
  text-anchor: middle;
  text-transform: uppercase;
}

.scratch { fill: none; stroke: #fff; stroke-width: 1.6; stroke-linejoin: round }
.scratch.noticed { stroke: #ff6a55; stroke-width: 2.6 }
