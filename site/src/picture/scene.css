.scene { position: relative; overflow: hidden; border-radius: 6px; background: var(--lead); user-select: none; -webkit-tap-highlight-color: transparent }
.room { position: relative; display: block; width: 100%; touch-action: manipulation; will-change: transform }
.skirting { stroke: var(--lead); stroke-width: 7 }
.jars { cursor: grab }
.jars:active { cursor: grabbing }
