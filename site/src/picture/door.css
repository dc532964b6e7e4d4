.door { stroke: var(--lead); stroke-width: 2.8; stroke-linejoin: round; cursor: pointer; outline: none }
.frame-lead { stroke-width: 24 }
.frame { stroke: #d9b56e; stroke-width: 17; stroke-dasharray: 27 3 }
.door:focus-visible .frame { stroke: #fff3c4 }

/* A touch screen leaves :hover on whatever a finger last came near. */
@media (hover: hover) {
  .door:hover .frame { stroke: #fff3c4 }
}

.draught { fill: none; stroke: #e8f7fa99; stroke-linecap: round; stroke-dasharray: 46 54; pointer-events: none }
