.jar { outline: none }
.jar:focus-visible .outline { stroke: #fff3c4 }
.chosen { fill: #0006; stroke: #fff; stroke-width: 4; pointer-events: none }
.shadow { fill: #000; opacity: 0.4 }

.halo { pointer-events: none }
.disc { fill: #fff3c4; stroke: var(--lead); stroke-width: 10 }
.ring { fill: none; stroke: var(--gold); stroke-width: 6; stroke-dasharray: 5.4 0.6 }

.clay { stroke: var(--lead); stroke-width: 2.2; stroke-linejoin: round }
.hollow { fill: #40211a }
.water { fill: #2b8fcf; stroke: #d6f3ff; stroke-width: 1.6 }
.leads { fill: none }
.outline { stroke-width: 3.6 }
.handle-lead { fill: none; stroke-width: 9 }
.handle { fill: none; stroke: #c9743c; stroke-width: 4 }

.lit { fill: var(--tint); opacity: 0.9; mix-blend-mode: overlay; transition: fill 0.6s }

text {
  fill: #fdf3df;
  stroke: var(--lead);
  stroke-width: 4;
  stroke-linejoin: round;
  paint-order: stroke;
  font: 15px var(--font-heading);
  text-anchor: middle;
}

/* A touch screen leaves :hover on whatever a finger last came near. */
@media (hover: hover) {
  .jar:hover .outline { stroke: #fff3c4 }
}

@media (max-width: 40rem) {
  text { font-size: 23px }
}
