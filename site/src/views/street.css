.star { fill: #e8e6ff; opacity: 0.7 }
.hills { fill: #262650 }
.house { fill: #17162f }
.snow { fill: #8d90bd }
.pane { fill: #222348 }
.pane.warm { fill: #e9ae55 }
.pavement { fill: #565885 }
.road { fill: var(--night) }

/* The houses repeat after four, so sliding by that much loops without a jump. */
.terrace { animation: pass 22s linear infinite }
@keyframes pass { to { transform: translateX(-520px) } }

.leg, .stick { fill: none; stroke-linecap: round; stroke-linejoin: round }
.stick { stroke: #b98a55; stroke-width: 6 }
.leg {
  stroke: #8c7a86;
  stroke-width: 15;
  transform-origin: -9px -80px;
  animation: stride 0.8s ease-in-out infinite alternate;
}
.leg.other { stroke: #6b5c6c; animation-direction: alternate-reverse }
@keyframes stride {
  from { transform: rotate(-15deg) }
  to { transform: rotate(15deg) }
}

.hum { fill: var(--gold); opacity: 0; transition: opacity 0.1s }
.hum.sounding { opacity: 1 }
