.rising { fill: var(--tint); cursor: pointer }
.flash, .faded { pointer-events: none }
.glass { stroke: var(--lead); stroke-width: 2.2; stroke-linejoin: round }
.glint { fill: #fff; fill-opacity: 0.55 }
