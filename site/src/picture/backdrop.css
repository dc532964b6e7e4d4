svg { position: absolute; inset: 0 0 auto; width: 100%; will-change: opacity }
.leaded { stroke: var(--lead); stroke-width: 3; stroke-linejoin: round }
.hot-wall { transition: opacity 0.8s }
.gold-wall { mask-image: radial-gradient(circle closest-corner, #000 42%, transparent 84%) }

.border { fill: none; pointer-events: none }
.came { stroke: var(--lead); stroke-width: 15 }
.strips { stroke: #2a55a8; stroke-width: 8; stroke-dasharray: 54.2 17 }
.studs { stroke: var(--gold); stroke-width: 8; stroke-dasharray: 11 60.2; stroke-dashoffset: 14 }
