.tracing { fill: none; pointer-events: none }
.ray-lead { stroke: var(--lead); stroke-width: 10 }
.ray { stroke: color-mix(in oklab, var(--tint) 60%, white); stroke-width: 5; stroke-dasharray: 16 3 }
.origin { fill: #fff; stroke: var(--lead); stroke-width: 3 }
.silhouette { stroke: #fff; stroke-width: 2.5; stroke-linejoin: round }
rect { fill: color-mix(in oklab, var(--tint) 45%, white); stroke: var(--lead); stroke-width: 2.5 }
text { fill: var(--lead); font: bold 15px var(--font-heading); text-anchor: middle }
