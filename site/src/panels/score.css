figure { margin: 0 }
figcaption, .hours { margin-top: 0.15rem; font-size: 0.78rem }
.hours { display: flex; justify-content: space-between }
.hours span { display: flex; justify-content: center; width: 0 }
.hours span:first-child { justify-content: flex-start }
.hours span:last-child { justify-content: flex-end }

.score { position: relative; height: 12rem; overflow: hidden; border-radius: 6px; background: #0b0908; cursor: pointer }
svg { width: 100%; height: 100%; will-change: transform }
path { fill: none; stroke-linecap: round; vector-effect: non-scaling-stroke }
.meridian { stroke: var(--gold); stroke-opacity: 0.16; stroke-width: 16 }
.thread { stroke: #584639 }
.beads { stroke: var(--tint); stroke-width: 3.6 }
.part { stroke: #fff; stroke-width: 1.5 }

.to-come { position: absolute; inset: 0; border-left: 1.5px solid var(--gold); background: #0b090840; will-change: translate }
.traced { position: absolute; width: 14px; height: 14px; border: 2px solid #fff; border-radius: 50%; translate: -50% -50% }

@media (max-width: 40rem) {
  .score { height: 7.5rem }
  .beads { stroke-width: 2.4 }
}
