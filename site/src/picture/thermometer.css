.thermometer { stroke: var(--lead); stroke-width: 3; stroke-linejoin: round }
text { fill: var(--lead); stroke: none; font: bold 17px var(--font-heading); text-anchor: middle }
