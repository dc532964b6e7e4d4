.scene { position: relative; overflow: hidden; border-radius: 6px; background: var(--lead); user-select: none }
.room { position: relative; display: block; width: 100%; will-change: transform }
.skirting { stroke: var(--lead); stroke-width: 7 }
