.own-pew { fill: #26150f; stroke: #6b412a; stroke-width: 8 }

.skin { fill: #e3b08c }
.eye { fill: #2a1719 }
.line { fill: none; stroke: #4a2622; stroke-width: 2.4; stroke-linecap: round }
.blush { fill: #e0554d; opacity: 0.25; transition: opacity 0.4s }
.blush.hot { opacity: 0.95 }

.child { --coat: #2f4a78; --hair: #55301c }
.young { --coat: #3d6650; --hair: #4a2918 }
.grown { --coat: #70563f; --hair: #3f2618 }
.graying { --coat: #4b4d5c; --hair: #655650 }
.you:not(.child) .blush:not(.hot) { opacity: 0 }

.overcoat { fill: var(--coat) }
.lapel { fill: #00000040 }
.mop { fill: var(--hair) }
.temple { fill: #b9b3b8 }
.wrinkles { fill: none; stroke: #b27d5c; stroke-width: 1.5; stroke-linecap: round }
.scarf { fill: #d39a35 }

.best-coat { fill: #6a3560 }
.best-hat { fill: #8c3556; stroke: #4d1a33; stroke-width: 2; stroke-linejoin: round }
.curls { stroke: #dcd8e4; stroke-width: 25; stroke-linecap: round }
.flower { fill: #f2b63c; stroke: #fbe9dc; stroke-width: 8; stroke-dasharray: 0 8.37; stroke-linecap: round }
.pearls { fill: none; stroke: #fbf3e6; stroke-width: 6; stroke-dasharray: 0 7; stroke-linecap: round }
.spectacles { fill: none; stroke: #b98a2e; stroke-width: 2.2 }
.handle { fill: none; stroke: #8c3556; stroke-width: 5 }

.chewing .blush { opacity: 0.45; animation: chew 0.45s ease-in-out infinite alternate }
@keyframes chew { to { transform: translate(-1px, 3px) } }
