.transport { container-type: inline-size; display: flex; flex-wrap: wrap; gap: 0.5rem 0.6rem }
.playing, .seeking { display: flex; align-items: center; gap: 0.5rem 0.6rem }
.seeking { flex: 1 }
.play { min-width: 6rem }
.clock { min-width: 3.7rem; font: 1.5rem var(--font-heading); text-align: center }
input { flex: 1; width: 0 }
.shielded { pointer-events: none }

/* The slider has a row of its own, so that dusk's buttons can't push it from under a finger. */
@container (max-width: 44rem) {
  .seeking { flex-basis: 100% }
  .playing { column-gap: 0.35rem }
  .playing button { padding-inline: 0.4rem; font-size: 0.875rem }
  .muted { font-size: 0.875rem; line-height: 1; text-align: center }
  .clock { min-width: 0 }
}
