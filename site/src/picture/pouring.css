.splash { stroke: var(--lead); stroke-width: 2.6; stroke-linejoin: round; pointer-events: none }
.water { fill: var(--water) }
.brass { fill: var(--gold) }
text { fill: #fff; stroke-width: 6; paint-order: stroke; font: bold 20px var(--font-heading); text-anchor: middle }

@media (max-width: 40rem) {
  text { font-size: 30px; stroke-width: 9 }
}
