figure { margin: 0 }
figcaption, .hours { margin-top: 0.15rem; font-size: 0.78rem }
.hours { display: flex; justify-content: space-between }
.hours span { display: flex; justify-content: center; width: 0 }
.hours span:first-child { justify-content: flex-start }
.hours span:last-child { justify-content: flex-end }

/* In a short window, the score gives up the height that the ladle takes. */
.score { position: relative; height: clamp(9.25rem, 100vh - 40.6rem, 12rem); overflow: hidden; border-radius: 6px; background: #0b0908; cursor: pointer }
svg { width: 100%; height: 100%; will-change: transform }
path { fill: none; stroke-linecap: round; vector-effect: non-scaling-stroke }
.meridian { stroke: var(--gold); stroke-opacity: 0.16; stroke-width: 16 }
.thread { stroke: #584639 }
.beads { stroke: var(--tint); stroke-width: 3.6 }
.highlight { stroke: #fff3c4; stroke-opacity: 0.42; stroke-width: 9; stroke-linejoin: round }
.uprights { stroke: var(--water); stroke-width: 3 }
.part { stroke: #fff; stroke-width: 1.5 }

.to-come { position: absolute; inset: 0; border-left: 1.5px solid var(--gold); background: #0b090840; will-change: translate }
.traced { position: absolute; width: 14px; height: 14px; border: 2px solid #fff; border-radius: 50%; translate: -50% -50% }

/* The name stands on the end of the highlight, like a flag. */
.thread-name {
  position: absolute;
  right: 0;
  top: max(0%, var(--down) - 1.15rem);
  padding: 0 0.3rem;
  border-radius: 4px 0 0;
  background: #716b57;
  color: #fff;
  font: 0.82rem/0.95rem var(--font-heading);
  pointer-events: none;
}

@media (max-width: 40rem) {
  .score { height: 7.5rem }
  .beads { stroke-width: 2.4 }
  .highlight { stroke-width: 6 }
}
