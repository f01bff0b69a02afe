.pew { fill: #22151c; stroke: #4a2e28; stroke-width: 5 }

.coat { fill: hsl(var(--hue) 18% 16%) }
.hair { fill: hsl(20 12% calc(10% + 4% * var(--shade))) }
.hat { fill: hsl(var(--hue) 26% 25%) }
.coat, .hair, .hat { stroke: #ffd9a030; stroke-width: 1.5 }
.skin { fill: hsl(24 48% calc(46% + 8% * var(--shade))) }
.features { fill: none; stroke: #24141a; stroke-width: 2.4; stroke-linecap: round }

.face {
  transform: translateX(19px) scaleX(0);
  transition: transform 0.25s calc(0.04s * var(--shade));
}
.turned .face { transform: none }

.gown { fill: #1d5a56 }
.fold { fill: none; stroke: #123d3d; stroke-width: 3 }
.arm { fill: none; stroke: #cf9a78; stroke-width: 10; stroke-linecap: round; stroke-linejoin: round }
.cheek { fill: #dba986 }
.tresses { fill: #23131a }
.violin { fill: #b5571d; stroke: #4d1f0c; stroke-width: 2 }
.fingerboard { fill: none; stroke: #1b0f10; stroke-width: 4.5; stroke-linecap: round }
.bow { stroke: #f1dfb8; stroke-width: 2.5; stroke-linecap: round }
