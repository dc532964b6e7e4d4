.rose { stroke: var(--lead); stroke-width: 2.4; stroke-linejoin: round }
.surround { fill: var(--lead) }
.bead { fill: var(--gold); stroke: none }
.bead:nth-child(odd) { fill: #c4483c }

.deep { fill: color-mix(in oklab, var(--tint) 76%, black) }
.bright { fill: var(--tint) }
.pale { fill: color-mix(in oklab, var(--tint) 45%, white) }

.sunlight { pointer-events: none }
.patch { opacity: 0.92 }
.floor-leads { fill: none; stroke: var(--lead); stroke-width: 2 }
.shaft { fill: color-mix(in oklab, var(--tint) 80%, white); fill-opacity: 0.26 }
